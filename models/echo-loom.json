{
  "name": "echo-loom",
  "parts": [
    {"name": "canopy", "is_cover": true},
    {"name": "felt-baffle", "is_cover": true, "under": ["canopy"]},
    {"name": "belly-plate", "is_cover": true, "hours": 2},
    {"name": "hush-spring", "hours": 3, "under": ["belly-plate", "murmur-wheel"]},
    {"name": "murmur-wheel", "hours": 2, "under": ["belly-plate"], "needs": ["hush-spring"]},
    {"name": "chatter-belt", "under": ["canopy"], "needs": ["murmur-wheel"]},
    {"name": "listening-horn"},
    {"name": "vowel-comb", "hours": 2, "under": ["felt-baffle"], "needs": ["listening-horn"]},
    {"name": "delay-spool", "under": ["felt-baffle"], "needs": ["vowel-comb"]},
    {"name": "shuttle", "under": ["canopy"], "needs": ["chatter-belt", "delay-spool"]},
    {"name": "cloth-beam", "needs": ["shuttle"], "symptom": "The cloth comes out silent."},
    {"name": "row-counter", "needs": ["chatter-belt"], "symptom": "The counter is stuck at zero."}
  ]
}

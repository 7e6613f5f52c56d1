{
  "name": "fog-kettle",
  "parts": [
    {"name": "hood", "is_cover": true},
    {"name": "drip-shield", "is_cover": true, "under": ["hood"]},
    {"name": "spark-cell"},
    {"name": "mood-lamp", "needs": ["spark-cell"], "symptom": "The lamp stays dark."},
    {"name": "dew-pump", "hours": 2, "under": ["hood"], "needs": ["spark-cell"]},
    {"name": "ember-coil", "hours": 3, "under": ["drip-shield"], "needs": ["spark-cell"]},
    {"name": "whistle", "under": ["hood"], "needs": ["ember-coil"], "symptom": "It never whistles."},
    {"name": "fog-spout", "needs": ["dew-pump", "ember-coil"], "symptom": "No fog comes out."},
    {"name": "sigh-valve", "under": ["drip-shield"]}
  ]
}

{
  "name": "lamps",
  "hours": 10,
  "lot": [
    {"model": "fog-kettle", "faults": [{"part": "mood-lamp", "condition": "dead"}]},
    {"model": "fog-kettle", "faults": [{"part": "dew-pump", "condition": "dead"}, {"part": "whistle", "condition": "worn"}]},
    {"model": "fog-kettle", "faults": [{"part": "spark-cell", "condition": "dead"}]}
  ]
}

{"exclusive": [["wind left", "wind right"]],
 "combinations": [
  {"name": "Strength", "loads": [
    {"load": "weight", "factor": 1.25},
    {"load": "traffic", "factor": 1.75, "optional": true}]},
  {"name": "Storm", "loads": [
    {"load": "weight", "factor": 0.9},
    {"load": "wind left", "factor": 1.4, "optional": true},
    {"load": "wind right", "factor": 1.4, "optional": true}]}]}

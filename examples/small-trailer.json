{"trailer": {"design_kg": 8000, "axles": [{
  "weight_kg": 3000,
  "design_kg": 8000,
  "left": {"drag_newtons": 100, "runs": [
    {"systems": ["main"],
     "readings": [{"bar": 1, "newtons": 3000}], "lock": {"bar": 3.2, "newtons": 9800}},
    {"systems": ["parking"], "readings": [{"bar": 0, "newtons": 9000}]}
  ]},
  "right": {"drag_newtons": 150, "runs": [
    {"systems": ["main"],
     "readings": [{"bar": 1, "newtons": 2900}], "lock": {"bar": 3.4, "newtons": 10100}},
    {"systems": ["parking"], "readings": [{"bar": 0, "newtons": 8800}]}
  ]}
}]}}

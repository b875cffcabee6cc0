{
  "main": {
    "truck": { "fail_below": 50, "advise_below": 55 },
    "trailer": { "fail_below": 45, "advise_below": 50 },
    "imbalance": { "advise_above": 25, "fail_above": 30 },
    "least_effort": 5
  },
  "backup": {
    "truck": { "fail_below": 25, "advise_below": 27.5 },
    "trailer": { "fail_below": 0, "advise_below": 0 },
    "imbalance": { "advise_above": 25, "fail_above": 30 },
    "least_effort": 5
  },
  "parking": {
    "truck": { "fail_below": 16, "advise_below": 18 },
    "trailer": { "fail_below": 16, "advise_below": 18 },
    "imbalance": { "advise_above": 40, "fail_above": 50 },
    "least_effort": 5
  },
  "light_below": 65,
  "grip": 70,
  "lockup": { "pass_above": 50 },
  "balance_from_newtons": 2000,
  "drag": { "advise_above": 3, "fail_above": 4 }
}

{
  "main": {
    "truck": { "fail_below": 50, "advise_below": 55 },
    "trailer": { "fail_below": 45, "advise_below": 50 }
  },
  "backup": {
    "truck": { "fail_below": 25, "advise_below": 27.5 },
    "trailer": { "fail_below": 0, "advise_below": 0 }
  },
  "parking": {
    "truck": { "fail_below": 16, "advise_below": 18 },
    "trailer": { "fail_below": 16, "advise_below": 18 }
  },
  "light_below": 65,
  "grip": 70,
  "lockup": { "pass_above": 50 }
}

{
  "t1": {
    "/lots/L1/passes": {"passes": [{"wafer": 1, "pass": 1}]},
    "/lots/L1/wafers/1/passes/1": {
      "lot": "L1", "wafer": 1, "pass": 1,
      "dies": [{"x": 0, "y": 0, "bin": 1}, {"x": 1, "y": 0, "bin": 7}, {"x": 2, "y": 0, "bin": 1}]
    },
    "/lots/L2/passes": {"passes": [{"wafer": 1, "pass": 1}]},
    "/lots/L2/wafers/1/passes/1": {
      "lot": "L2", "wafer": 1, "pass": 1,
      "dies": [{"x": 0, "y": 0, "bin": 1}]
    }
  },
  "t2": {
    "/lots/L1/passes": {"passes": [{"wafer": 1, "pass": 2}]},
    "/lots/L1/wafers/1/passes/2": {
      "lot": "L1", "wafer": 1, "pass": 2,
      "dies": [{"x": 0, "y": 0, "bin": 7}, {"x": 1, "y": 0, "bin": 1}]
    },
    "/lots/L2/passes": {"passes": [{"wafer": 1, "pass": 1}]}
  }
}

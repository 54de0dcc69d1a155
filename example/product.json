{
  "grid": {"min_x": 0, "max_x": 1, "min_y": 0, "max_y": 1},
  "bins": [
    {"bin": 1, "retestable": false, "good": true, "name": "prime"},
    {"bin": 7, "retestable": true}
  ],
  "min_yield": 75,
  "dies_per_wafer": 4
}

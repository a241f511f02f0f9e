{
  "name": "Hollow Lane",
  "units": "us",
  "stream": {
    "slope": 0.004,
    "downstream": [
      {"distance": 0, "points": [[0, 106], [6, 100], [26, 100], [32, 106]], "roughness": 0.035}
    ],
    "upstream": [
      {"distance": 0, "points": [[0, 106], [2, 100], [5, 100], [7, 106]], "roughness": 0.035},
      {
        "distance": 50,
        "points": [[0, 106.2], [2, 100.2], [5, 100.2], [7, 106.2]],
        "roughness": 0.035
      }
    ]
  },
  "road": {"elevation": 103, "overflow_length": 30},
  "trench": {
    "length": 24,
    "inlet_invert": 99.7,
    "outlet_invert": 99.7,
    "width": 20,
    "spacing": 0,
    "min_cover": 0.5
  },
  "floods": [{"name": "25-year", "flow": 150.3}],
  "fields": [{"name": "Bank top", "distance": 0, "elevation": 106}],
  "fish": {"low_flows": [3.06], "min_depth": 0.3, "max_speed": 3, "max_drop": 0.25},
  "catalog": [
    {
      "name": "8 x 2 ft box",
      "opening": {"shape": "box", "span": 8, "rise": 2},
      "wall": 0.6,
      "roughness": 0.013,
      "inlet": {"form": 1, "k": 0.026, "m": 1, "c": 0.0347, "y": 0.81, "entrance_loss": 0.4}
    }
  ]
}

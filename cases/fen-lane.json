{
  "name": "Fen Lane",
  "units": "us",
  "stream": {
    "slope": 0.0002,
    "downstream": [
      {"distance": 0, "points": [[0, 107], [4, 100], [10, 100], [14, 107]], "roughness": 0.035},
      {"distance": 20, "points": [[0, 107], [14, 100], [39, 100], [53, 107]], "roughness": 0.035}
    ],
    "upstream": [
      {"distance": 0, "points": [[0, 107], [14, 100], [39, 100], [53, 107]], "roughness": 0.035}
    ]
  },
  "road": {"elevation": 106, "overflow_length": 60},
  "trench": {
    "length": 30,
    "inlet_invert": 100,
    "outlet_invert": 100,
    "width": 24,
    "spacing": 1,
    "min_cover": 1
  },
  "floods": [{"name": "25-year", "flow": 200.2}],
  "fields": [{"name": "Wheat", "distance": 0, "elevation": 104.2}],
  "fish": {"low_flows": [5.03], "min_depth": 0.3, "max_speed": 3, "max_drop": 0.25},
  "catalog": [
    {
      "name": "8 x 4 ft box",
      "opening": {"shape": "box", "span": 8, "rise": 4},
      "wall": 0.6,
      "roughness": 0.013,
      "inlet": {"form": 1, "k": 0.026, "m": 1, "c": 0.0347, "y": 0.81, "entrance_loss": 0.4}
    }
  ]
}

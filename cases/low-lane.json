{
  "name": "Low lane",
  "units": "si",
  "stream": {
    "slope": 0.004,
    "downstream": [
      {
        "distance": 0,
        "points": [[0, 34], [6, 31], [7, 30], [9, 30], [10, 31], [16, 34]],
        "roughness": 0.04
      }
    ],
    "upstream": [
      {
        "distance": 0,
        "points": [[0, 34.05], [6, 31.05], [7, 30.05], [9, 30.05], [10, 31.05], [16, 34.05]],
        "roughness": 0.04
      },
      {
        "distance": 100,
        "points": [[0, 34.45], [6, 31.45], [7, 30.45], [9, 30.45], [10, 31.45], [16, 34.45]],
        "roughness": 0.04
      }
    ]
  },
  "road": {"elevation": 31.4, "overflow_length": 8, "weir_coefficient": 2},
  "trench": {
    "length": 12,
    "inlet_invert": 29.95,
    "outlet_invert": 29.9,
    "width": 3,
    "spacing": 0.5,
    "min_cover": 0.3,
    "max_pipes": 1
  },
  "floods": [{"name": "25-year", "flow": 4}],
  "fields": [{"name": "Pasture", "distance": 50, "elevation": 32}],
  "fish": {"low_flows": [0.1], "min_depth": 0.15, "max_speed": 1.2, "max_drop": 0.1},
  "catalog": [
    {
      "name": "900 mm concrete",
      "opening": {"shape": "circle", "diameter": 0.9},
      "wall": 0.1,
      "roughness": 0.012,
      "inlet": {"form": 1, "k": 0.0098, "m": 2, "c": 0.0398, "y": 0.67, "entrance_loss": 0.5}
    }
  ]
}

{
  "name": "Flat Drain",
  "units": "us",
  "stream": {
    "slope": 0.001,
    "downstream": [
      {"distance": 0, "points": [[0, 110], [15, 100], [19, 100], [34, 110]], "roughness": 0.045}
    ],
    "upstream": [
      {
        "distance": 0,
        "points": [[0, 110.04], [15, 100.04], [19, 100.04], [34, 110.04]],
        "roughness": 0.045
      },
      {
        "distance": 200,
        "points": [[0, 110.24], [15, 100.24], [19, 100.24], [34, 110.24]],
        "roughness": 0.045
      }
    ]
  },
  "road": {"elevation": 107.04, "overflow_length": 60},
  "trench": {
    "length": 40,
    "inlet_invert": 99.34,
    "outlet_invert": 99.3,
    "width": 16,
    "spacing": 2,
    "min_cover": 1,
    "max_pipes": 1
  },
  "floods": [{"name": "25-year", "flow": 17.14}],
  "fields": [{"name": "Hayfield", "distance": 40, "elevation": 102.55}],
  "fish": {"low_flows": [1.31], "min_depth": 0.4, "max_speed": 3, "max_drop": 0.25},
  "catalog": [
    {
      "name": "48 in concrete",
      "opening": {"shape": "circle", "diameter": 4},
      "wall": 0.4,
      "roughness": 0.012,
      "inlet": {"form": 1, "k": 0.0098, "m": 2, "c": 0.0398, "y": 0.67, "entrance_loss": 0.5}
    },
    {
      "name": "36 in concrete",
      "opening": {"shape": "circle", "diameter": 3},
      "wall": 0.33,
      "roughness": 0.012,
      "inlet": {"form": 1, "k": 0.0098, "m": 2, "c": 0.0398, "y": 0.67, "entrance_loss": 0.5}
    }
  ],
  "gravel": {"percents": [50, 10], "roughness": 0.07, "max_speed": 3, "required": false}
}

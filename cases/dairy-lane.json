{
  "name": "Dairy Lane",
  "units": "us",
  "stream": {
    "slope": 0.002,
    "downstream": [
      {"distance": 0, "points": [[0, 110], [15, 100], [20, 100], [35, 110]], "roughness": 0.045}
    ],
    "upstream": [
      {
        "distance": 0,
        "points": [[0, 110.08], [15, 100.08], [20, 100.08], [35, 110.08]],
        "roughness": 0.045
      },
      {
        "distance": 200,
        "points": [[0, 110.48], [15, 100.48], [20, 100.48], [35, 110.48]],
        "roughness": 0.045
      }
    ]
  },
  "road": {"elevation": 104.7, "overflow_length": 60},
  "trench": {
    "length": 40,
    "inlet_invert": 100.08,
    "outlet_invert": 100,
    "width": 16,
    "spacing": 2,
    "min_cover": 1,
    "max_pipes": 1
  },
  "floods": [
    {"name": "25-year", "flow": 80.7},
    {"name": "10-year", "flow": 45.1},
    {"name": "100-year", "flow": 151.9, "check_only": true}
  ],
  "fields": [{"name": "Hayfield", "distance": 40, "elevation": 105.15}],
  "fish": {"low_flows": [3.01], "min_depth": 0.4, "max_speed": 3, "max_drop": 0.25},
  "catalog": [
    {
      "name": "6 x 3 ft box",
      "opening": {"shape": "box", "span": 6, "rise": 3},
      "wall": 0.5,
      "roughness": 0.013,
      "inlet": {"form": 1, "k": 0.026, "m": 1, "c": 0.0347, "y": 0.81, "entrance_loss": 0.4}
    },
    {
      "name": "36 in concrete",
      "opening": {"shape": "circle", "diameter": 3},
      "wall": 0.3,
      "roughness": 0.012,
      "inlet": {"form": 1, "k": 0.0098, "m": 2, "c": 0.0398, "y": 0.67, "entrance_loss": 0.5}
    }
  ]
}

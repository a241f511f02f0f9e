{
  "name": "Shallow Lane",
  "units": "us",
  "stream": {
    "slope": 0.002,
    "downstream": [
      {"distance": 0, "points": [[0, 110], [15, 100], [20, 100], [35, 110]], "roughness": 0.045}
    ],
    "upstream": [
      {
        "distance": 0,
        "points": [[0, 110.08], [15, 100.08], [20, 100.08], [35, 110.08]],
        "roughness": 0.045
      },
      {
        "distance": 200,
        "points": [[0, 110.48], [15, 100.48], [20, 100.48], [35, 110.48]],
        "roughness": 0.045
      }
    ]
  },
  "road": {"elevation": 103, "overflow_length": 60},
  "trench": {
    "length": 40,
    "inlet_invert": 100.08,
    "outlet_invert": 100,
    "width": 16,
    "spacing": 2,
    "min_cover": 1,
    "max_pipes": 1
  },
  "floods": [{"name": "25-year", "flow": 70}],
  "fields": [{"name": "Hayfield", "distance": 40, "elevation": 103.7}],
  "fish": {"low_flows": [5], "min_depth": 0.4, "max_speed": 3, "max_drop": 0.25},
  "catalog": [
    {
      "name": "24 in concrete",
      "opening": {"shape": "circle", "diameter": 2},
      "wall": 0.3,
      "roughness": 0.012,
      "inlet": {"form": 1, "k": 0.0098, "m": 2, "c": 0.0398, "y": 0.67, "entrance_loss": 0.5}
    }
  ]
}

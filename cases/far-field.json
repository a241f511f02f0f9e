{
  "name": "Far Field",
  "units": "us",
  "stream": {
    "slope": 0.002,
    "downstream": [
      {"distance": 0, "points": [[0, 110], [15, 100], [21, 100], [36, 110]], "roughness": 0.045}
    ],
    "upstream": [
      {
        "distance": 0,
        "points": [[0, 110.08], [15, 100.08], [21, 100.08], [36, 110.08]],
        "roughness": 0.045
      },
      {
        "distance": 200,
        "points": [[0, 110.48], [15, 100.48], [21, 100.48], [36, 110.48]],
        "roughness": 0.045
      }
    ]
  },
  "road": {"elevation": 107.08, "overflow_length": 60},
  "trench": {
    "length": 40,
    "inlet_invert": 100.08,
    "outlet_invert": 100,
    "width": 16,
    "spacing": 2,
    "min_cover": 1,
    "max_pipes": 1
  },
  "floods": [{"name": "25-year", "flow": 80}],
  "fields": [{"name": "Hayfield", "distance": 200.5, "elevation": 105.08}],
  "fish": {"low_flows": [4], "min_depth": 0.4, "max_speed": 3, "max_drop": 0.25},
  "catalog": [
    {
      "name": "6 x 4 ft box",
      "opening": {"shape": "box", "span": 6, "rise": 4},
      "wall": 0.6,
      "roughness": 0.013,
      "inlet": {"form": 1, "k": 0.026, "m": 1, "c": 0.0347, "y": 0.81, "entrance_loss": 0.4}
    }
  ]
}

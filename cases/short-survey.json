{
  "name": "Short Survey",
  "units": "us",
  "stream": {
    "slope": 0.002,
    "downstream": [
      {"distance": 0, "points": [[0, 102], [3, 100], [9, 100], [12, 102]], "roughness": 0.045}
    ],
    "upstream": [
      {
        "distance": 0,
        "points": [[0, 103.08], [3, 100.08], [9, 100.08], [12, 103.08]],
        "roughness": 0.045
      },
      {
        "distance": 200,
        "points": [[0, 103.48], [3, 100.48], [9, 100.48], [12, 103.48]],
        "roughness": 0.045
      }
    ]
  },
  "road": {"elevation": 107.08, "overflow_length": 60},
  "trench": {
    "length": 40,
    "inlet_invert": 100.08,
    "outlet_invert": 100,
    "width": 16,
    "spacing": 2,
    "min_cover": 1,
    "max_pipes": 1
  },
  "floods": [{"name": "25-year", "flow": 90.0}],
  "fields": [{"name": "Hayfield", "distance": 40, "elevation": 106.5}],
  "fish": {"low_flows": [4.04], "min_depth": 0.4, "max_speed": 3, "max_drop": 0.25},
  "catalog": [
    {
      "name": "5 x 3 ft box",
      "opening": {"shape": "box", "span": 5, "rise": 3},
      "wall": 0.6,
      "roughness": 0.013,
      "inlet": {"form": 1, "k": 0.026, "m": 1, "c": 0.0347, "y": 0.81, "entrance_loss": 0.4}
    }
  ]
}

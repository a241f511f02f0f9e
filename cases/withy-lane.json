{
  "name": "Withy Lane",
  "units": "us",
  "stream": {
    "slope": 0.002,
    "downstream": [
      {"distance": 0, "points": [[0, 110], [15, 100], [19, 100], [34, 110]], "roughness": 0.045}
    ],
    "upstream": [
      {
        "distance": 0,
        "points": [[0, 110.08], [15, 100.08], [19, 100.08], [34, 110.08]],
        "roughness": 0.045
      },
      {
        "distance": 200,
        "points": [[0, 110.48], [15, 100.48], [19, 100.48], [34, 110.48]],
        "roughness": 0.045
      }
    ]
  },
  "road": {"elevation": 103.82, "overflow_length": 60},
  "trench": {
    "length": 40,
    "inlet_invert": 100.08,
    "outlet_invert": 100,
    "width": 16,
    "spacing": 2,
    "min_cover": 1,
    "max_pipes": 1
  },
  "floods": [
    {"name": "100-year", "flow": 110.5, "check_only": true},
    {"name": "10-year", "flow": 30.8},
    {"name": "50-year", "flow": 70.2, "check_only": true}
  ],
  "fields": [],
  "fish": {"low_flows": [3.04], "min_depth": 0.4, "max_speed": 3, "max_drop": 0.25},
  "catalog": [
    {
      "name": "5 x 3 ft box",
      "opening": {"shape": "box", "span": 5, "rise": 3},
      "wall": 0.6,
      "roughness": 0.013,
      "inlet": {"form": 1, "k": 0.026, "m": 1, "c": 0.0347, "y": 0.81, "entrance_loss": 0.4}
    }
  ],
  "gravel": {"percents": [30], "roughness": 0.035, "max_speed": 3.5, "required": true}
}

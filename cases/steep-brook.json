{
  "name": "Steep Brook",
  "units": "us",
  "stream": {
    "slope": 0.015,
    "downstream": [
      {"distance": 0, "points": [[0, 110], [15, 100], [19, 100], [34, 110]], "roughness": 0.045}
    ],
    "upstream": [
      {
        "distance": 0,
        "points": [[0, 110.6], [15, 100.6], [19, 100.6], [34, 110.6]],
        "roughness": 0.045
      },
      {
        "distance": 200,
        "points": [[0, 113.6], [15, 103.6], [19, 103.6], [34, 113.6]],
        "roughness": 0.045
      }
    ]
  },
  "road": {"elevation": 108.6, "overflow_length": 60},
  "trench": {
    "length": 40,
    "inlet_invert": 100.6,
    "outlet_invert": 100,
    "width": 16,
    "spacing": 2,
    "min_cover": 1,
    "max_pipes": 1
  },
  "floods": [
    {"name": "25-year", "flow": 70},
    {"name": "100-year", "flow": 116.1, "check_only": true}
  ],
  "fields": [{"name": "Hayfield", "distance": 40, "elevation": 105}],
  "fish": {"low_flows": [5], "min_depth": 0.4, "max_speed": 3.5, "max_drop": 0.25},
  "catalog": [
    {
      "name": "60 in concrete",
      "opening": {"shape": "circle", "diameter": 5},
      "wall": 0.5,
      "roughness": 0.012,
      "inlet": {"form": 1, "k": 0.0098, "m": 2, "c": 0.0398, "y": 0.67, "entrance_loss": 0.5}
    }
  ],
  "gravel": {"percents": [40, 20], "roughness": 0.045, "max_speed": 8}
}

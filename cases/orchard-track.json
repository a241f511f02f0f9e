{
  "name": "Orchard Track",
  "units": "si",
  "stream": {
    "slope": 0.002,
    "downstream": [
      {
        "distance": 0.0,
        "points": [[0, 33.528], [4.572, 30.48], [6.096, 30.48], [10.668, 33.528]],
        "roughness": 0.045
      }
    ],
    "upstream": [
      {
        "distance": 0.0,
        "points": [[0, 33.5524], [4.572, 30.5044], [6.096, 30.5044], [10.668, 33.5524]],
        "roughness": 0.045
      },
      {
        "distance": 60.96,
        "points": [[0, 33.6743], [4.572, 30.6263], [6.096, 30.6263], [10.668, 33.6743]],
        "roughness": 0.045
      }
    ]
  },
  "road": {"elevation": 31.88, "overflow_length": 18.288},
  "trench": {
    "length": 12.192,
    "inlet_invert": 30.5044,
    "outlet_invert": 30.48,
    "width": 4.8768,
    "spacing": 0.6096,
    "min_cover": 0.3048,
    "max_pipes": 1
  },
  "floods": [
    {"name": "25-year", "flow": 1.6},
    {"name": "100-year", "flow": 3.274, "check_only": true}
  ],
  "fields": [{"name": "Hayfield", "distance": 12.192, "elevation": 32.1}],
  "fish": {"low_flows": [0.1], "min_depth": 0.1219, "max_speed": 0.9144, "max_drop": 0.0762},
  "catalog": [
    {
      "name": "900 mm concrete",
      "opening": {"shape": "circle", "diameter": 0.9},
      "wall": 0.08,
      "roughness": 0.012,
      "inlet": {"form": 1, "k": 0.0098, "m": 2, "c": 0.0398, "y": 0.67, "entrance_loss": 0.5}
    },
    {
      "name": "1200 mm concrete",
      "opening": {"shape": "circle", "diameter": 1.2},
      "wall": 0.1,
      "roughness": 0.012,
      "inlet": {"form": 1, "k": 0.0098, "m": 2, "c": 0.0398, "y": 0.67, "entrance_loss": 0.5}
    }
  ],
  "gravel": {"percents": [20], "roughness": 0.035, "max_speed": 2.8, "required": true}
}

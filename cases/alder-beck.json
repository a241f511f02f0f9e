{
  "name": "Alder Beck",
  "units": "si",
  "stream": {
    "slope": 0.015,
    "downstream": [
      {
        "distance": 0.0,
        "points": [[0, 33.528], [4.572, 30.48], [5.7912, 30.48], [10.3632, 33.528]],
        "roughness": 0.045
      }
    ],
    "upstream": [
      {
        "distance": 0.0,
        "points": [[0, 33.7109], [4.572, 30.6629], [5.7912, 30.6629], [10.3632, 33.7109]],
        "roughness": 0.045
      },
      {
        "distance": 60.96,
        "points": [[0, 34.6253], [4.572, 31.5773], [5.7912, 31.5773], [10.3632, 34.6253]],
        "roughness": 0.045
      }
    ]
  },
  "road": {"elevation": 32.7965, "overflow_length": 18.288},
  "trench": {
    "length": 12.192,
    "inlet_invert": 30.6629,
    "outlet_invert": 30.48,
    "width": 4.8768,
    "spacing": 0.6096,
    "min_cover": 0.3048,
    "max_pipes": 1
  },
  "floods": [{"name": "25-year", "flow": 1.904}],
  "fields": [{"name": "Hayfield", "distance": 12.192, "elevation": 32.1869}],
  "fish": {"low_flows": [0.14], "min_depth": 0.1219, "max_speed": 1.1, "max_drop": 0.0762},
  "catalog": [
    {
      "name": "1500 mm concrete",
      "opening": {"shape": "circle", "diameter": 1.5},
      "wall": 0.15,
      "roughness": 0.012,
      "inlet": {"form": 1, "k": 0.0098, "m": 2, "c": 0.0398, "y": 0.67, "entrance_loss": 0.5}
    }
  ],
  "gravel": {"percents": [30], "roughness": 0.045, "max_speed": 1.5}
}

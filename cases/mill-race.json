{
  "name": "Mill Race",
  "units": "us",
  "stream": {
    "slope": 0.004,
    "downstream": [
      {"distance": 0, "points": [[0, 110], [15, 100], [19, 100], [34, 110]], "roughness": 0.045}
    ],
    "upstream": [
      {
        "distance": 0,
        "points": [[0, 110.24], [15, 100.24], [19, 100.24], [34, 110.24]],
        "roughness": 0.045
      },
      {
        "distance": 200,
        "points": [[0, 111.04], [15, 101.04], [19, 101.04], [34, 111.04]],
        "roughness": 0.045
      }
    ]
  },
  "road": {"elevation": 107.24, "overflow_length": 60},
  "trench": {
    "length": 60,
    "inlet_invert": 97.24,
    "outlet_invert": 97,
    "width": 12,
    "spacing": 2,
    "min_cover": 1,
    "max_pipes": 2
  },
  "floods": [{"name": "25-year", "flow": 60.9}],
  "fields": [{"name": "Hayfield", "distance": 40, "elevation": 105.24}],
  "fish": {"low_flows": [4.7], "min_depth": 0.4, "max_speed": 3, "max_drop": 0.25},
  "catalog": [
    {
      "name": "48 in corrugated",
      "opening": {"shape": "circle", "diameter": 4},
      "wall": 0.05,
      "roughness": 0.024,
      "inlet": {"form": 1, "k": 0.0078, "m": 2, "c": 0.0379, "y": 0.69, "entrance_loss": 0.5}
    },
    {
      "name": "6 x 5 ft box",
      "opening": {"shape": "box", "span": 6, "rise": 5},
      "wall": 0.6,
      "roughness": 0.013,
      "inlet": {"form": 1, "k": 0.026, "m": 1, "c": 0.0347, "y": 0.81, "entrance_loss": 0.4}
    }
  ],
  "gravel": {"percents": [25], "roughness": 0.035, "max_speed": 3.8, "required": true}
}

{
  "name": "Drowned Lane",
  "units": "us",
  "stream": {
    "slope": 0.001,
    "downstream": [
      {"distance": 0, "points": [[0, 110], [15, 100], [19, 100], [34, 110]], "roughness": 0.045}
    ],
    "upstream": [
      {
        "distance": 0,
        "points": [[0, 110.04], [15, 100.04], [19, 100.04], [34, 110.04]],
        "roughness": 0.045
      },
      {
        "distance": 200,
        "points": [[0, 110.24], [15, 100.24], [19, 100.24], [34, 110.24]],
        "roughness": 0.045
      }
    ]
  },
  "road": {"elevation": 107.04, "overflow_length": 60},
  "trench": {
    "length": 40,
    "inlet_invert": 100,
    "outlet_invert": 99.9,
    "width": 16,
    "spacing": 2,
    "min_cover": 1,
    "max_pipes": 1
  },
  "floods": [{"name": "25-year", "flow": 45.1}],
  "fields": [],
  "fish": {"low_flows": [4.07], "min_depth": 0.4, "max_speed": 3, "max_drop": 0.25},
  "catalog": [
    {
      "name": "4 x 2 ft box",
      "opening": {"shape": "box", "span": 4, "rise": 2},
      "wall": 0.6,
      "roughness": 0.013,
      "inlet": {"form": 1, "k": 0.026, "m": 1, "c": 0.0347, "y": 0.81, "entrance_loss": 0.4}
    }
  ]
}

{
  "name": "Quarry Track",
  "units": "us",
  "stream": {
    "slope": 0.02,
    "downstream": [
      {"distance": 0, "points": [[0, 110], [15, 100], [21, 100], [36, 110]], "roughness": 0.045}
    ],
    "upstream": [
      {
        "distance": 0,
        "points": [[0, 110.8], [15, 100.8], [21, 100.8], [36, 110.8]],
        "roughness": 0.045
      },
      {
        "distance": 200,
        "points": [[0, 114.8], [15, 104.8], [21, 104.8], [36, 114.8]],
        "roughness": 0.045
      }
    ]
  },
  "road": {"elevation": 107.8, "overflow_length": 60},
  "trench": {
    "length": 40,
    "inlet_invert": 100.8,
    "outlet_invert": 100,
    "width": 16,
    "spacing": 2,
    "min_cover": 1,
    "max_pipes": 1
  },
  "floods": [{"name": "10-year", "flow": 45.5}, {"name": "25-year", "flow": 95.7}],
  "fields": [{"name": "Hayfield", "distance": 40, "elevation": 105.8}],
  "fish": {"low_flows": [4.55], "min_depth": 0.1, "max_speed": 7, "max_drop": 0.5},
  "catalog": [
    {
      "name": "5 x 3 ft box",
      "opening": {"shape": "box", "span": 5, "rise": 3},
      "wall": 0.6,
      "roughness": 0.013,
      "inlet": {"form": 2, "k": 0.51, "m": 0.667, "c": 0.0309, "y": 0.8, "entrance_loss": 0.2}
    },
    {
      "name": "48 in mitered",
      "opening": {"shape": "circle", "diameter": 4},
      "wall": 0.3,
      "roughness": 0.012,
      "inlet": {
        "form": 1,
        "k": 0.021,
        "m": 1.33,
        "c": 0.0463,
        "y": 0.75,
        "entrance_loss": 0.7,
        "mitered": true
      }
    }
  ]
}

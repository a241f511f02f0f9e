{
  "name": "Miller Lane over Alder Creek",
  "units": "us",
  "stream": {
    "slope": 0.004,
    "downstream": [
      {
        "distance": 0,
        "points": [[0, 108], [30, 103.6], [70, 103], [74, 100], [80, 100], [84, 103], [130, 103.8], [160, 108]],
        "roughness": 0.04,
        "flood_plain": {"left_bank": 70, "right_bank": 84, "roughness": 0.06}
      },
      {
        "distance": 150,
        "points": [[0, 107], [25, 103], [66, 102.3], [71, 99.4], [76, 99.4], [81, 102.4], [135, 103], [165, 107]],
        "roughness": 0.04,
        "flood_plain": {"left_bank": 66, "right_bank": 81, "roughness": 0.06}
      }
    ],
    "upstream": [
      {
        "distance": 0,
        "points": [[0, 110], [40, 104.4], [90, 103.3], [94, 100.2], [100, 100.2], [104, 103.3], [160, 104.2], [200, 110]],
        "roughness": 0.04,
        "flood_plain": {"left_bank": 90, "right_bank": 104, "roughness": 0.06}
      },
      {"distance": 100, "points": [[0, 110], [0, 100.6], [6, 100.6], [6, 110]], "roughness": 0.04}
    ]
  },
  "road": {"elevation": 107, "overflow_length": 60},
  "trench": {
    "length": 44,
    "inlet_invert": 99.8,
    "outlet_invert": 99.6,
    "width": 15,
    "spacing": 2,
    "min_cover": 1,
    "max_pipes": 3
  },
  "floods": [{"name": "25-year", "flow": 160}],
  "fields": [{"name": "Hayfield", "distance": 100, "elevation": 104.9}],
  "fish": {"low_flows": [3, 12], "min_depth": 0.5, "max_speed": 3, "max_drop": 0.25},
  "catalog": [
    {
      "name": "36 in concrete",
      "opening": {"shape": "circle", "diameter": 3},
      "wall": 0.33,
      "roughness": 0.012,
      "inlet": {"form": 1, "k": 0.0098, "m": 2, "c": 0.0398, "y": 0.67, "entrance_loss": 0.5}
    },
    {
      "name": "6 x 4 ft box",
      "opening": {"shape": "box", "span": 6, "rise": 4},
      "wall": 0.6,
      "roughness": 0.013,
      "inlet": {"form": 1, "k": 0.026, "m": 1, "c": 0.0347, "y": 0.81, "entrance_loss": 0.4}
    }
  ]
}

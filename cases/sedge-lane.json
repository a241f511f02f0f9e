{
  "name": "Sedge Lane",
  "units": "us",
  "stream": {
    "slope": 0.002,
    "downstream": [
      {"distance": 0, "points": [[0, 110], [15, 100], [21, 100], [36, 110]], "roughness": 0.045}
    ],
    "upstream": [
      {
        "distance": 0,
        "roughness": 0.045,
        "points": [[0, 110], [4, 104], [6, 99.5], [9, 99.5], [11, 104], [20, 104], [22, 100.7], [26, 100.7], [28, 104], [40, 110]],
        "flood_plain": {"left_bank": 20, "right_bank": 28, "roughness": 0.06}
      }
    ]
  },
  "road": {"elevation": 107.08, "overflow_length": 60},
  "trench": {
    "length": 40,
    "inlet_invert": 100,
    "outlet_invert": 99.9,
    "width": 16,
    "spacing": 2,
    "min_cover": 1,
    "max_pipes": 1
  },
  "floods": [{"name": "25-year", "flow": 80.1}],
  "fields": [],
  "fish": {"low_flows": [4.0], "min_depth": 0.4, "max_speed": 3, "max_drop": 0.25},
  "catalog": [
    {
      "name": "6 x 4 ft box",
      "opening": {"shape": "box", "span": 6, "rise": 4},
      "wall": 0.6,
      "roughness": 0.013,
      "inlet": {"form": 1, "k": 0.026, "m": 1, "c": 0.0347, "y": 0.81, "entrance_loss": 0.4}
    }
  ]
}

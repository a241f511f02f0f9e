{
  "name": "Ditch Lane",
  "units": "us",
  "stream": {
    "slope": 0.004,
    "downstream": [
      {
        "distance": 0,
        "roughness": 0.04,
        "points": [[0, 108], [10, 103.5], [14, 98.5], [18, 103.5], [30, 103.5], [34, 100], [40, 100], [44, 103.5], [60, 108]],
        "flood_plain": {"left_bank": 30, "right_bank": 44, "roughness": 0.06}
      }
    ],
    "upstream": [
      {
        "distance": 0,
        "roughness": 0.04,
        "points": [[0, 108.12], [10, 103.62], [14, 98.62], [18, 103.62], [30, 103.62], [34, 100.12], [40, 100.12], [44, 103.62], [60, 108.12]],
        "flood_plain": {"left_bank": 30, "right_bank": 44, "roughness": 0.06}
      },
      {
        "distance": 200,
        "roughness": 0.04,
        "points": [[0, 108.92], [10, 104.42], [14, 99.42], [18, 104.42], [30, 104.42], [34, 100.92], [40, 100.92], [44, 104.42], [60, 108.92]],
        "flood_plain": {"left_bank": 30, "right_bank": 44, "roughness": 0.06}
      }
    ]
  },
  "road": {"elevation": 107, "overflow_length": 60},
  "trench": {
    "length": 30,
    "inlet_invert": 98.6,
    "outlet_invert": 98.5,
    "width": 20,
    "spacing": 1,
    "min_cover": 1,
    "max_pipes": 1
  },
  "floods": [{"name": "25-year", "flow": 100.0}],
  "fields": [{"name": "Beets", "distance": 200, "elevation": 104.5}],
  "fish": {"low_flows": [4.02], "min_depth": 0.3, "max_speed": 3, "max_drop": 0.25},
  "catalog": [
    {
      "name": "8 x 4 ft box",
      "opening": {"shape": "box", "span": 8, "rise": 4},
      "wall": 0.6,
      "roughness": 0.013,
      "inlet": {"form": 1, "k": 0.026, "m": 1, "c": 0.0347, "y": 0.81, "entrance_loss": 0.4}
    }
  ],
  "gravel": {"percents": [20], "roughness": 0.04, "max_speed": 8, "required": true}
}

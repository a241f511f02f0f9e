{
  "name": "Miller Lane over Alder Creek",
  "units": "us",
  "stream": {
    "slope": 0.004,
    "downstream": [
      {
        "distance": 0,
        "points": [[0, 108], [30, 103.6], [70, 103], [74, 100], [80, 100], [84, 103], [130, 103.8], [160, 108]],
        "roughness": 0.04,
        "flood_plain": {"left_bank": 70, "right_bank": 84, "roughness": 0.06}
      },
      {
        "distance": 150,
        "points": [[0, 107], [25, 103], [66, 102.3], [71, 99.4], [76, 99.4], [81, 102.4], [135, 103], [165, 107]],
        "roughness": 0.04,
        "flood_plain": {"left_bank": 66, "right_bank": 81, "roughness": 0.06}
      }
    ],
    "upstream": [
      {
        "distance": 0,
        "points": [[0, 110.6], [40, 105.0], [90, 103.9], [94, 100.8], [100, 100.8], [104, 103.9], [160, 104.8], [200, 110.6]],
        "roughness": 0.04,
        "flood_plain": {"left_bank": 90, "right_bank": 104, "roughness": 0.06}
      },
      {
        "distance": 300,
        "points": [[0, 111.6], [50, 106.0], [110, 105.0], [114, 102.0], [120, 102.0], [125, 105.1], [190, 106.1], [230, 111.6]],
        "roughness": 0.04,
        "flood_plain": {"left_bank": 110, "right_bank": 125, "roughness": 0.06}
      },
      {
        "distance": 700,
        "points": [[0, 112.6], [35, 107.6], [80, 106.6], [84, 103.6], [89, 103.6], [94, 106.7], [150, 107.6], [180, 112.6]],
        "roughness": 0.04,
        "flood_plain": {"left_bank": 80, "right_bank": 94, "roughness": 0.06}
      }
    ]
  },
  "road": {"elevation": 107, "overflow_length": 60},
  "trench": {
    "length": 44,
    "inlet_invert": 99.8,
    "outlet_invert": 99.6,
    "width": 20,
    "spacing": 2,
    "min_cover": 1,
    "max_pipes": 2
  },
  "floods": [{"name": "25-year", "flow": 160}],
  "fields": [
    {"name": "Miller's hayfield", "distance": 120, "elevation": 106.2},
    {"name": "North orchard", "distance": 550, "elevation": 106.9}
  ],
  "fish": {"low_flows": [5, 10], "min_depth": 0.5, "max_speed": 2.2, "max_drop": 0.25},
  "catalog": [
    {
      "name": "60 in concrete",
      "opening": {"shape": "circle", "diameter": 5},
      "wall": 0.5,
      "roughness": 0.012,
      "inlet": {"form": 1, "k": 0.0098, "m": 2, "c": 0.0398, "y": 0.67, "entrance_loss": 0.5}
    }
  ]
}

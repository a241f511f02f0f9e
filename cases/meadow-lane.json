{
  "name": "Meadow Lane",
  "units": "us",
  "stream": {
    "slope": 0.002,
    "downstream": [
      {
        "distance": 0,
        "roughness": 0.04,
        "points": [[0, 108], [0, 103], [150, 103], [153, 100], [159, 100], [162, 103], [312, 103], [312, 108]],
        "flood_plain": {"left_bank": 150, "right_bank": 162, "roughness": 0.05}
      }
    ],
    "upstream": [
      {
        "distance": 0,
        "roughness": 0.04,
        "points": [[0, 108], [0, 103], [150, 103], [153, 100], [159, 100], [162, 103], [312, 103], [312, 108]],
        "flood_plain": {"left_bank": 150, "right_bank": 162, "roughness": 0.05}
      },
      {
        "distance": 1500,
        "roughness": 0.04,
        "points": [[0, 111.0], [0, 106.0], [150, 106.0], [153, 101.0], [159, 101.0], [162, 106.0], [312, 106.0], [312, 111.0]],
        "flood_plain": {"left_bank": 150, "right_bank": 162, "roughness": 0.05}
      }
    ]
  },
  "road": {"elevation": 107, "overflow_length": 60},
  "trench": {
    "length": 30,
    "inlet_invert": 99.8,
    "outlet_invert": 99.8,
    "width": 20,
    "spacing": 1,
    "min_cover": 1,
    "max_pipes": 1
  },
  "floods": [{"name": "25-year", "flow": 170.1}],
  "fields": [{"name": "Barley", "distance": 1500, "elevation": 106}],
  "fish": {"low_flows": [3.02], "min_depth": 0.3, "max_speed": 3, "max_drop": 0.25},
  "catalog": [
    {
      "name": "8 x 4 ft box",
      "opening": {"shape": "box", "span": 8, "rise": 4},
      "wall": 0.6,
      "roughness": 0.013,
      "inlet": {"form": 1, "k": 0.026, "m": 1, "c": 0.0347, "y": 0.81, "entrance_loss": 0.4}
    }
  ]
}

{
  "lanes": [
    {"strobe_mm": 64, "wires_mm": [64, 61.5, 66.5, 62.5, 61, 66.5, 74.5, 73], "jitter_ps": 15, "noise_mv": 41},
    {"strobe_mm": 60, "wires_mm": [60.5, 56.5, 55, 53.5, 55.5, 67, 65.5, 65], "jitter_ps": 15, "noise_mv": 30},
    {"strobe_mm": 56, "wires_mm": [49, 54, 55.5, 57.5, 58, 45.5, 53.5, 54.5], "jitter_ps": 15, "noise_mv": 30},
    {"strobe_mm": 45, "wires_mm": [41, 41.5, 52, 50, 52, 50.5, 37, 41.5], "jitter_ps": 24, "noise_mv": 41},
    {"strobe_mm": 47, "wires_mm": [39, 43, 40.5, 43, 39.5, 40, 49, 37.5], "jitter_ps": 22, "noise_mv": 33},
    {"strobe_mm": 54, "wires_mm": [51.5, 53.5, 54, 45.5, 54, 44, 57.5, 53], "jitter_ps": 16, "noise_mv": 30},
    {"strobe_mm": 58, "wires_mm": [56.5, 63, 56, 60, 65.5, 52.5, 52, 54.5], "jitter_ps": 13, "noise_mv": 35},
    {"strobe_mm": 70, "wires_mm": [76, 65.5, 61.5, 66.5, 62.5, 76.5, 65.5, 72], "jitter_ps": 12, "noise_mv": 35}
  ]
}

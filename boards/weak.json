{
  "lanes": [
    {"strobe_mm": 52, "wires_mm": [48, 55, 51.5, 86, 46, 53, 57, 50], "jitter_ps": 0, "noise_mv": 0, "spare_mm": 49},
    {"strobe_mm": 44, "wires_mm": [41, 47, 39, 45, 50, 43, 46.5, 40], "jitter_ps": 0, "noise_mv": 0}
  ]
}

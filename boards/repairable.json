{
  "lanes": [
    {"strobe_mm": 52, "wires_mm": [48, 55, 51.5, 60, 46, 53, 57, 50], "jitter_ps": 24, "noise_mv": 40, "spare_mm": 49},
    {"strobe_mm": 44, "wires_mm": [41, 47, 39, 45, 50, 43, 46.5, 40], "jitter_ps": 18, "noise_mv": 30},
    {"strobe_mm": 63, "wires_mm": [66, 58, 61, 70, 64, 59, 67, 62.5], "jitter_ps": 20, "noise_mv": 35, "spare_mm": 65}
  ],
  "stuck_low": [5],
  "stuck_high": [18],
  "dead_strobes": [1]
}

{
  "lanes": [
    {"strobe_mm": 52, "wires_mm": [48, 55, 51.5, 60, 46, 53, 57, 50], "jitter_ps": 24, "noise_mv": 40}
  ]
}

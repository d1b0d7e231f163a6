import codec

test "settings read back as they were saved" (settings: Registers) {
  expect decode(encode(settings)) == settings
}

// The command refuses a file of plain text.
test "settings are never text, even if they're cut short" (settings: Registers) {
  file = encode(settings)
  for size in 1..=file.size { expect file[..size].utf8() is none }
}

test "a file with any bit flipped, or cut short anywhere, is damaged" {
  file = encode(Registers { speed: :mt4800 })
  for at in 0..file.size {
    expect decode(file[..at]) is none
    for bit in 0..8 {
      var damaged = copy file
      damaged[at] ^= u8(1) << bit
      expect decode(damaged) is none
    }
  }
}

test "a good checksum doesn't make other bytes into settings" {
  var file = copy "not settings".bytes
  file.put_le32(crc32(0, file))
  expect decode(file) is none
}

test "a file from before there were spares is read as settings with no repairs" {
  file = codec.from_hex(
    "84f800ef43c1ba00bc48617f7f7f7f7f7f7f5840160d1106181009131f1f1f1f"
      + "1f1f1f1f1f1f1f1f1f1f1f1f1f1f1f1f1f1f1f1f1f1f1f1f1f1f1f1f1f1f1f1f"
      + "1f1f1f1f1f1f1f1f1f1f1f1f1f1f1f1f1f1f1f1f181cc0d6a7aa6c1db9"
  ) else panic("that's hex")
  settings = decode(file) else panic("an old file has to open")
  expect settings.speed == :mt4800 and settings.threshold == 28
  expect settings.strobe_delays[0] == 97 and settings.wire_delays[..3] == [22, 13, 17]
  expect settings.wiring == Registers {}.wiring
}

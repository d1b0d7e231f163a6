test "settings read back as they were saved" (settings: Registers) {
  expect decode(encode(settings)) == settings
}

test "a file with any bit flipped, or cut short anywhere, is damaged" {
  file = encode(Registers { speed: :mt4800 })
  for at in 0..file.size {
    expect decode(file[..at]) is none
    for bit in 0..8 {
      var damaged = copy file
      damaged[at] ^= u8(1) << bit
      expect decode(damaged) is none
    }
  }
}

test "a good checksum doesn't make other bytes into settings" {
  var file = copy "not settings".bytes
  file.put_le32(crc32(0, file))
  expect decode(file) is none
}

// The file of saved settings: the registers, and then their CRC-32, low byte first.
//
// Damaged delays would fail their check anyway. The checksum is for damage that would pass, such as
// a slower speed.
import bytes
import crc { crc32 }
import firmware/phy { Registers }

const checksum_size = 4

pub fn encode(settings: Registers) -> List<u8> {
  claim decode(result) == settings

  var file = bytes.encode(settings)
  file.put_le32(crc32(0, file))
  file
}

// Returns none if the file is damaged.
pub fn decode(file: [u8]) -> Registers? {
  size = try Size.of(file.size - checksum_size)
  if file.le32(size) != crc32(0, file[..size]) { return none }
  bytes.try_decode<Registers>(file[..size])
}

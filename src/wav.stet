// The header of a mono, 16-bit WAV file. The track's length is known from the plan, so the header
// can go first, even into a pipe.
import ./ensemble { Rate }

// Returns none if the track is too long for the format's 32-bit sizes.
pub fn header(rate: Rate, samples: Size) -> List<u8>? {
  var bytes = copy "RIFF".bytes
  bytes.put_le32(try u32.of(36 + 2 * samples))  // The size of the rest of the file.
  bytes.extend("WAVEfmt ")
  bytes.put_le32(16)  // The size of the next six fields.
  bytes.put_le16(1)   // Uncompressed.
  bytes.put_le16(1)   // Channels.
  bytes.put_le32(u32(rate))
  bytes.put_le32(u32(2 * rate))  // Bytes a second.
  bytes.put_le16(2)              // Bytes a sample.
  bytes.put_le16(16)             // Bits a sample.
  bytes.extend("data")
  bytes.put_le32(u32(2 * samples))
  bytes
}

expect header(44_100, 2_147_483_629)?.size == 44
expect header(44_100, 2_147_483_630) is none

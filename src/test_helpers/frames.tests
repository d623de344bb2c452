// The detector's side of a stream, for tests. It's written from README.md's table.
import crc

pub fn frame(part: Str, trigger: u64, payload: [u8]) -> List<u8> {
  var bytes = concat(["FRAG", part])
  bytes.grow_to(20, 0)
  bytes.put_be64(trigger)
  bytes.put_be32(u32(payload.size))
  bytes.put_be32(crc.crc32(0, payload))
  bytes.put_be32(crc.crc32(0, bytes))
  bytes + payload
}

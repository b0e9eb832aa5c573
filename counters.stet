// The counters that last passed detection, and the bytes that carry them over a restart.
//
// Those bytes are a Counters in Stet's binary format, and then an 8-byte big-endian tag, which
// candidates.stet describes. The secret and the names only reach them through the tag.

import bytes { Bytes }
import ./candidates { Secret, tag }
import ./prefix { Prefix }

const tag_size = 8

// The keys are the bits of /64s. A prefix that isn't here has a counter of 0.
internal type Counters { by_prefix: Map<u64, u8> }

Counters is Bytes

// The tag can't show which of the inputs is wrong.
pub data BadSave {}

pub BadSave is Shown {
  fn text(self) -> Text {
    "those bytes are damaged, or were saved under another secret, interface or network"
  }
}

internal fn Counters.new() -> Counters { Counters { by_prefix: Map() } }

internal fn Counters.get(self, prefix: Prefix) -> u8 { @by_prefix.get(prefix.bits.high) else 0 }

internal fn Counters.set(edit self, prefix: Prefix, counter: u8) {
  // The test keeps out the prefixes that never collided.
  if counter != @get(prefix) { @by_prefix[prefix.bits.high] = counter }
}

internal fn Counters.save(self, host_secret: Secret, interface: [u8], network: [u8]) -> List<u8> {
  var saved = bytes.encode(self)
  saved.put_be64(tag(host_secret, interface, network, saved))
  saved
}

internal fn Counters.restore(
  host_secret: Secret,
  interface: [u8],
  network: [u8],
  saved: [u8],
) -> Counters fails BadSave {
  if saved.size < tag_size { fail BadSave {} }
  body = saved[..saved.size - tag_size]
  if saved.load_be64(body.size) != tag(host_secret, interface, network, body) { fail BadSave {} }
  bytes.try_decode<Counters>(body) else fail BadSave {}
}

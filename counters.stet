// The counters that last passed detection, and the bytes that carry them over a restart.
//
// Those bytes are a Counters in Stet's binary format, and then an 8-byte big-endian tag, which
// candidates.stet describes. The secret and the names only reach them through the tag.

import bytes { Bytes }
import ./candidates { tag, tag_spec }
import ./prefix { Prefix }
import ./secret { Secret }

const tag_size = 8

// The keys are the bits of /64s. A prefix that isn't here has a counter of 0.
internal type Counters { by_prefix: Map<u64, u8> }

Counters is Bytes

// The tag can't show which of the inputs is wrong.
pub data BadSave {}

pub BadSave is Shown {
  fn text(self) -> Text {
    "those bytes are damaged, or were saved under another secret, interface or network"
  }
}

internal fn Counters.new() -> Counters { Counters { by_prefix: Map() } }

internal fn Counters.get(self, prefix: Prefix) -> u8 { @by_prefix.get(prefix.bits.high) else 0 }

internal fn Counters.set(edit self, prefix: Prefix, counter: u8) {
  // The test keeps out the prefixes that never collided.
  if counter != @get(prefix) { @by_prefix[prefix.bits.high] = counter }
}

internal fn Counters.save(self, host_secret: Secret, interface: [u8], network: [u8]) -> List<u8> {
  claim is_tagged(host_secret, interface, network, result) and @is_saved_in(result)

  var saved = bytes.encode(self)
  saved.put_be64(tag(host_secret, interface, network, saved))
  saved
}

internal fn Counters.restore(
  host_secret: Secret,
  interface: [u8],
  network: [u8],
  saved: [u8],
) -> Counters fails BadSave {
  claim if succeeds { is_tagged(host_secret, interface, network, saved) }
  claim every counters: Counters {
    if is_tagged(host_secret, interface, network, saved) and counters.is_saved_in(saved) {
      succeeds and result == counters
    }
  }

  if saved.size < tag_size { fail BadSave {} }
  body = saved[..saved.size - tag_size]
  if saved.load_be64(body.size) != tag(host_secret, interface, network, body) { fail BadSave {} }
  bytes.try_decode<Counters>(body) else fail BadSave {}
}

internal spec fn is_tagged(
  host_secret: Secret,
  interface: [u8],
  network: [u8],
  saved: [u8],
) -> Bool {
  saved.size >= 8
    and saved[saved.size - 8..]
      == big_endian_bytes(tag_spec(host_secret, interface, network, saved[..saved.size - 8]), 8)
}

internal spec fn Counters.is_saved_in(self, saved: [u8]) -> Bool {
  saved.size >= 8 and bytes.spells(saved[..saved.size - 8], self)
}

// The counters that last passed detection, and the bytes that carry them over a restart.
//
// Those bytes are a body, which is a Counters in Stet's binary format, and then an 8-byte tag. The
// secret and the names only reach them through the tag, which is the keyed hash of this message:
//
//   1 byte    2, which no candidate's message begins with, so a tag says nothing about an address
//   8 bytes   the size of the interface's name, and then that name
//   8 bytes   the size of the network's name, and then that name
//   the rest  the body
//
// The sizes and the tag are big-endian. Any change to this loses every host's counters.

import bytes { Bytes }
import ./identity { Identity }
import ./prefix { Prefix }

const tag_size = 8
const tag_message_marker: u8 = 2

// The keys are the bits of /64s. A prefix that isn't here has a counter of 0.
internal type Counters { by_prefix: Map<u64, u8> }

Counters is Bytes

// The tag can't show which of the inputs is wrong.
pub data BadSave {}

pub BadSave is Shown {
  fn text(self) -> Text {
    "those bytes are damaged, or were saved under another secret, interface or network"
  }
}

internal fn Counters.new() -> Counters { Counters { by_prefix: Map() } }

internal fn Counters.get(self, prefix: Prefix) -> u8 { @by_prefix.get(prefix.bits.high) else 0 }

internal fn Counters.set(edit self, prefix: Prefix, counter: u8) {
  // The test keeps out the prefixes that never collided.
  if counter != @get(prefix) { @by_prefix[prefix.bits.high] = counter }
}

internal fn Counters.save(self, identity: Identity) -> List<u8> {
  claim is_tagged(identity, result) and @is_saved_in(result)

  var saved = bytes.encode(self)
  saved.put_be64(tag(identity, saved))
  saved
}

internal fn Counters.restore(identity: Identity, saved: [u8]) -> Counters fails BadSave {
  claim if succeeds { is_tagged(identity, saved) }
  claim every counters: Counters {
    if is_tagged(identity, saved) and counters.is_saved_in(saved) {
      succeeds and result == counters
    }
  }

  if saved.size < tag_size { fail BadSave {} }
  body = saved[..saved.size - tag_size]
  if saved.load_be64(body.size) != tag(identity, body) { fail BadSave {} }
  bytes.try_decode<Counters>(body) else fail BadSave {}
}

fn tag(identity: Identity, body: [u8]) -> u64 {
  claim result == tag_spec(identity, body)

  var message: List<u8> = [tag_message_marker]
  message.put_be64(u64(identity.interface.size))
  message.extend(identity.interface)
  message.put_be64(u64(identity.network.size))
  message.extend(identity.network)
  message.extend(body)
  identity.host_secret.hash(message)
}

// The claims are written in terms of these definitions, which are never compiled.

internal spec fn is_tagged(identity: Identity, saved: [u8]) -> Bool {
  saved.size >= 8
    and saved[saved.size - 8..] == big_endian_bytes(tag_spec(identity, saved[..saved.size - 8]), 8)
}

internal spec fn Counters.is_saved_in(self, saved: [u8]) -> Bool {
  saved.size >= 8 and bytes.spells(saved[..saved.size - 8], self)
}

spec fn tag_spec(identity: Identity, body: [u8]) -> u64 {
  identity.host_secret.hash_spec(tag_message_spec(identity.interface, identity.network, body))
}

internal spec fn tag_message_spec(interface: [u8], network: [u8], body: [u8]) -> [u8] {
  [2]
    + big_endian_bytes(interface.size, 8)
    + interface
    + big_endian_bytes(network.size, 8)
    + network
    + body
}

// These can't show that SipHash is strong. They catch an input that's left out, or that shows
// through in the identifier.

import random
import stableiid { Prefix, Secret, derive }
import u128 { U128 }

// The 16 bytes of a secret, 8 of a /64, 6 of an interface's name and 32 of a network's.
const input_size = 62

// The interface is named by six raw bytes, as by a host that passes its hardware address.
fn identifier_of(input: [u8]) -> u64 {
  prefix = Prefix.new(U128 { high: input.load_be64(16) }, 64)
  derive(Secret.from_bytes(input[..16]), prefix, input[24..30], input[30..], 0).identifier().low
}

test "any bit of any input changes each bit of the identifier about half the time" {
  set_time_limit(120s)
  var rng = random.new(7217)
  for at in 0..input_size * 8 {
    var flips = [0; 64]
    for _ in 0..200 {
      var input = List.filled_by(input_size, _ => u8(rng.below(256)))
      before = identifier_of(input)
      input[at / 8] ^= u8(1 << (at % 8))
      changed = before ^ identifier_of(input)
      expect changed != 0
      for place in 0..64 { flips[place] += Int((changed >> place) & 1) }
    }

    // That's seven standard deviations on each side.
    expect flips.all(count => 50 <= count <= 150)
  }
}

test "a host has a different identifier on each of many networks, and keeps it" {
  host_secret = Secret.from_bytes("sixteen byte key")
  prefix = Prefix.parse("fe80::/64")
  visit = List.filled_by(5000, n => derive(host_secret, prefix, "wlan0", "cafe {n}", 0))
  expect Set.of(visit.map(address => address.identifier())).size == 5000
  for n, address in reverse visit {
    expect derive(host_secret, prefix, "wlan0", "cafe {n}", 0) == address
  }
}

// Stable, opaque IPv6 interface identifiers, by the method of RFC 7217.
//
//     host_secret = stableiid.Secret.from_bytes(stored_bytes)
//     prefix = stableiid.Prefix.parse("2001:db8:1:2::/64")
//     address = stableiid.derive(host_secret, prefix, interface: "wlan0", network: "home", counter: 0)
//
// An AddressTable keeps all of a host's addresses on one network, and chooses the counters itself.

pub module

must be proved
must not panic

import addr
import u128 { U128 }
import ./address_table
import ./advertisement
import ./candidates { Link, candidate, candidate_spec }
import ./counters
import ./lifetime
import ./prefix as prefixes
import ./reserved { is_reserved, is_reserved_spec }
import ./secret

pub type Prefix = prefixes.Prefix
pub type Length = prefixes.Length
pub type BadPrefix = prefixes.BadPrefix
pub type Secret = secret.Secret
pub type BadSecret = secret.BadSecret
pub type AddressTable = address_table.AddressTable
pub type Entry = address_table.Entry
pub type State = address_table.State
pub type Outcome = address_table.Outcome
pub type Retry = address_table.Retry
pub type NotHeld = address_table.NotHeld
pub type BadLimit = address_table.BadLimit
pub type Lifetime = lifetime.Lifetime
pub type Reason = advertisement.Reason
pub type BadAdvertisement = advertisement.BadAdvertisement
pub type BadSave = counters.BadSave

// How many candidates there are for one prefix, interface and network, over all counters.
pub const max_attempts = 256

// A full address, which only `derive` can make.
pub type Address { pub readonly prefix: Prefix, pub readonly bits: U128 }
  claim @prefix.begins(@bits)
  claim not is_reserved_spec(@bits, @prefix.length)

pub Address is Equal

// Returns the interface identifier, which is the part after the prefix. For a /64, all of it is in
// the result's `low` field.
pub fn Address.identifier(self) -> U128 {
  claim result != u128.zero
  claim every at in 0..128 {
    prefixes.bit(result, at) == if at < @prefix.length { 0 } else { prefixes.bit(@bits, at) }
  }

  @bits.bit_and(prefixes.identifier_mask(@prefix.length))
}

// Returns the address in network order.
pub fn Address.bytes(self) -> [u8; 16] {
  claim result.load_be64(0) == @bits.high and result.load_be64(8) == @bits.low
  claim every at in 0..128 { prefixes.wire_bit(result, at) == prefixes.bit(@bits, at) } by {
    prefixes.words_are_in_wire_order(result)
  }

  @bits.be_bytes()
}

pub Address is Shown {
  fn text(self) -> Text {
    spec address = addr.Addr.v6(@bits.high, @bits.low)

    claim result.bytes == addr.text_of(address)
    claim addr.parse_spec(result) == some(address) by { addr.text_round_trip(address) }

    "{addr.Addr.v6(@bits.high, @bits.low)}"
  }
}

// Every attempt gave a reserved identifier, or one that belongs to an earlier counter. A higher
// counter will fail too.
pub data Exhausted {}

pub Exhausted is Shown {
  fn text(self) -> Text {
    "no usable interface identifier is left after {max_attempts} attempts"
  }
}

// Returns the host's address on a network. Start with a counter of 0, and each time that duplicate
// address detection fails, ask again with the next.
//
// The names are compared byte for byte, and either may be empty. Use ones that survive a restart,
// such as "wlan0" and the SSID. Networks that share a prefix, as all do for fe80::/64, get the same
// identifier unless their names differ.
pub fn derive(
  host_secret: Secret,
  prefix: Prefix,
  interface: [u8],
  network: [u8],
  counter: u64,
) -> Address fails Exhausted uses nothing {
  spec usable = usable_among(host_secret, Link { prefix, interface, network }, max_attempts)

  claim succeeds == (counter < usable.size)
  claim if succeeds { result.prefix == prefix and result.bits == usable[counter] }
  claim terminates

  // Each call starts at the first attempt, to learn what the earlier counters were given. If it
  // started at `counter`, a skip by one counter would land on the next counter's address.
  link = Link { prefix, interface, network }
  var collided = List<U128>()
  for attempt in 0..max_attempts {
    invariant collided == usable_among(host_secret, link, attempt) and collided.size <= counter

    bits = candidate(host_secret, link, u8(attempt))
    if is_reserved(bits, prefix.length) or collided.has(bits) { continue }
    if collided.size == counter {
      proof later_attempts_only_add(host_secret, link, attempt + 1, max_attempts)
      return Address { prefix, bits }
    }

    collided.push(bits)
  }

  fail Exhausted {}
}

// The candidates of the first attempts, in order, without the reserved ones and the repeats.
// Counter n is given the one at index n.
internal spec fn usable_among(host_secret: Secret, link: Link, attempts: Int) -> [U128] {
  require 0 <= attempts <= max_attempts

  claim result.size <= attempts

  if attempts == 0 { return [] }
  earlier = usable_among(host_secret, link, attempts - 1)
  last = candidate_spec(host_secret, link, u8(attempts - 1))
  if is_reserved_spec(last, link.prefix.length) or earlier.has(last) {
    earlier
  } else {
    earlier + [last]
  }
}

proof fn later_attempts_only_add(host_secret: Secret, link: Link, fewer: Int, more: Int) {
  require 0 <= fewer <= more <= max_attempts

  spec before = usable_among(host_secret, link, fewer)
  spec after = usable_among(host_secret, link, more)

  claim before.size <= after.size and after[..before.size] == before

  if fewer < more { later_attempts_only_add(host_secret, link, fewer, more - 1) }
}

// The laws of `derive`, for every secret, prefix, pair of names and counter.

import addr
import siphash
import u128 { U128 }
import ../candidates { Link, candidate_spec, message_spec }
import ../prefix { Prefix, bit, wire_bit, written_prefix }
import ../reserved { is_reserved_spec }
import ../secret { Secret }
import ../stableiid { Address, derive, max_attempts, usable_among }
import ./lemmas {
  a_prefix_has_one_form, first_usable_comes_first, no_usable_is_lost, reserved_on_a_64,
  usable_are_candidates, usable_are_distinct,
}
import ./reserved_ranges { is_in_a_reserved_range }

// From the bits that a router advertised to the host's address, no bit of the prefix changes.
pub fn keeps_the_prefix(
  host_secret: Secret,
  advertised: U128,
  length: Int,
  interface: [u8],
  network: [u8],
  counter: u64,
) -> U128 {
  claim if succeeds {
    every at in 0..128 {
      if at < length { bit(result, at) == bit(advertised, at) }
    }
  }

  derive(host_secret, Prefix.new(advertised, length), interface, network, counter).bits
}

// From the 16 bytes in a router's advertisement to the 16 that the host sends, at any length.
pub fn is_safe_on_the_wire(
  host_secret: Secret,
  advertised: [u8],
  length: Int,
  interface: [u8],
  network: [u8],
  counter: u64,
) -> [u8; 16] {
  claim if succeeds {
    every at in 0..128 {
      if at < length { wire_bit(result, at) == wire_bit(advertised, at) }
    }
  }

  // The identifier isn't all zeros, and it isn't all ones up to a 7-bit anycast ID.
  claim if succeeds {
    any at in length..128 { wire_bit(result, at) == 1 }
  }

  claim if succeeds {
    any at in length..121 { wire_bit(result, at) == 0 }
  }

  derive(host_secret, Prefix.from_bytes(advertised, length), interface, network, counter).bytes()
}

// From a prefix that someone wrote down to the address that's printed for them.
pub fn keeps_the_prefix_as_text(
  host_secret: Secret,
  advertised: Str,
  interface: [u8],
  network: [u8],
  counter: u64,
) -> Text {
  claim if succeeds {
    written_prefix(advertised) is some((bits, length))
      and addr.parse_spec(result) is some(:v6(high, low))
      and every at in 0..128 {
        if at < length { bit(U128 { high, low }, at) == bit(bits, at) }
      }
  }

  "{derive(host_secret, Prefix.parse(advertised), interface, network, counter)}"
}

// The usual case in plain numbers, with none of prefix.stet's or reserved.stet's definitions.
pub fn is_safe_on_a_64(
  host_secret: Secret,
  advertised: U128,
  interface: [u8],
  network: [u8],
  counter: u64,
) -> U128 {
  claim if succeeds { result.high == advertised.high }
  claim if succeeds { not is_in_a_reserved_range(result.low) }

  derive(host_secret, Prefix.new(advertised, 64), interface, network, counter).bits
}

// Refusing every request would keep the laws above. On a /64, a host's first request gets the first
// hash, keyed by the bytes that it stored, unless that hash is in one of README.md's four ranges.
pub fn gives_the_first_hash_on_a_64(stored: [u8], link: Link) -> u64 {
  require stored.size == 16, link.prefix.length == 64

  spec hash = siphash.siphash_spec(stored, message_spec(link, 0, 0), 2, 4)

  claim (succeeds and result == hash) or is_in_a_reserved_range(hash)

  host_secret = Secret.from_bytes(stored)
  proof first_usable_comes_first(host_secret, link, max_attempts)
  spec bits = candidate_spec(host_secret, link, 0)
  prove bits.low == hash
  proof reserved_on_a_64(bits)
  derive(host_secret, link.prefix, link.interface, link.network, 0).bits.low
}

// A host keeps its address when a router changes only the bits after the prefix, or when the same
// prefix reaches it in another form.
pub fn stays_the_same(host_secret: Secret, link: Link, again: Prefix, counter: u64) -> Address {
  claim if again.length == link.prefix.length
      and again.begins(link.prefix.bits)
      and derive(host_secret, link.prefix, link.interface, link.network, counter) returns before {
    succeeds and result.bits == before.bits
  }

  proof a_prefix_has_one_form(again, link.prefix)
  derive(host_secret, again, link.interface, link.network, counter)
}

// A host is never sent back to an address that collided.
pub fn never_repeats(host_secret: Secret, link: Link, earlier: u64, later: u64) -> Bool {
  require earlier < later

  claim if succeeds { result }

  proof usable_are_distinct(host_secret, link, max_attempts)
  first = derive(host_secret, link.prefix, link.interface, link.network, earlier)
  second = derive(host_secret, link.prefix, link.interface, link.network, later)
  first.bits != second.bits
}

// An address is some attempt's candidate, exactly as it was hashed.
pub fn is_never_bent(host_secret: Secret, link: Link, counter: u64) -> U128 {
  claim if succeeds {
    any attempt in 0..max_attempts { result == candidate_spec(host_secret, link, u8(attempt)) }
  }

  proof usable_are_candidates(host_secret, link, max_attempts)
  derive(host_secret, link.prefix, link.interface, link.network, counter).bits
}

// A host's first request is refused only if every one of the attempts is reserved.
pub fn tries_every_attempt(host_secret: Secret, link: Link, attempt: u8) -> U128 {
  claim if fails {
    is_reserved_spec(candidate_spec(host_secret, link, attempt), link.prefix.length)
  }

  proof no_usable_is_lost(host_secret, link, max_attempts, attempt)
  derive(host_secret, link.prefix, link.interface, link.network, 0).bits
}

// Nor is a retry refused while there's a candidate that the host could use and hasn't been offered.
// This asks for one counter after another, as a host would, until it's offered `wanted`.
pub fn offers_every_candidate(host_secret: Secret, link: Link, attempt: u8, wanted: U128) -> Bool {
  claim if wanted == candidate_spec(host_secret, link, attempt)
      and not is_reserved_spec(wanted, link.prefix.length) {
    succeeds and result
  }

  spec usable = usable_among(host_secret, link, max_attempts)
  proof no_usable_is_lost(host_secret, link, max_attempts, attempt)
  for counter in 0..256 {
    invariant counter <= usable.size and not usable[..counter].has(wanted)

    address = derive(host_secret, link.prefix, link.interface, link.network, u64(counter))
    if address.bits == wanted { return true }
  }

  false
}

// A host that stops at its first refusal misses nothing, and one that goes on is stopped by 256.
pub fn refusal_is_final(host_secret: Secret, link: Link, earlier: u64, later: u64) {
  require earlier <= later

  claim if derive(host_secret, link.prefix, link.interface, link.network, later) returns _ {
    succeeds and later < 256
  }

  _ = derive(host_secret, link.prefix, link.interface, link.network, earlier)
}

// Facts about candidates and prefixes that the laws' proofs use.

import u128 { U128 }
import ../candidates { Link, candidate_spec }
import ../prefix { Prefix, bit }
import ../reserved { is_reserved_spec }
import ../secret { Secret }
import ../stableiid { max_attempts, usable_among }
import ./reserved_ranges { is_in_a_reserved_range }

internal proof fn usable_are_distinct(host_secret: Secret, link: Link, attempts: Int) {
  require 0 <= attempts <= max_attempts

  spec usable = usable_among(host_secret, link, attempts)

  claim every i in 0..usable.size {
    every j in 0..i { usable[j] != usable[i] }
  }

  if attempts > 0 { usable_are_distinct(host_secret, link, attempts - 1) }
}

internal proof fn usable_are_candidates(host_secret: Secret, link: Link, attempts: Int) {
  require 0 <= attempts <= max_attempts

  claim every bits in usable_among(host_secret, link, attempts) {
    any attempt in 0..attempts { bits == candidate_spec(host_secret, link, u8(attempt)) }
  }

  if attempts > 0 { usable_are_candidates(host_secret, link, attempts - 1) }
}

internal proof fn no_usable_is_lost(host_secret: Secret, link: Link, attempts: Int, attempt: u8) {
  require attempt < attempts <= max_attempts

  spec bits = candidate_spec(host_secret, link, attempt)

  claim is_reserved_spec(bits, link.prefix.length)
    or usable_among(host_secret, link, attempts).has(bits)

  if attempt < attempts - 1 { no_usable_is_lost(host_secret, link, attempts - 1, attempt) }
}

internal proof fn first_usable_comes_first(host_secret: Secret, link: Link, attempts: Int) {
  require 1 <= attempts <= max_attempts

  spec bits = candidate_spec(host_secret, link, 0)

  claim is_reserved_spec(bits, link.prefix.length)
    or usable_among(host_secret, link, attempts).first() == some(bits)

  if attempts > 1 { first_usable_comes_first(host_secret, link, attempts - 1) }
}

internal proof fn reserved_on_a_64(address: U128) {
  claim is_reserved_spec(address, 64) == is_in_a_reserved_range(address.low)
}

internal proof fn a_64_is_the_high_half(prefix: Prefix, address: U128) {
  claim if prefix.length == 64 and prefix.begins(address) { address.high == prefix.bits.high } by {
    spec difference = address.high ^ prefix.bits.high
    if difference != 0 {
      prove bit(address, difference.leading_zeros()) != bit(prefix.bits, difference.leading_zeros())
    }
  }
}

internal proof fn a_prefix_has_one_form(a: Prefix, b: Prefix) {
  claim if a.length == b.length and a.begins(b.bits) { a == b } by {
    // If they differ, their exclusive or shows the first bit at which they do.
    spec high = a.bits.high ^ b.bits.high
    spec low = a.bits.low ^ b.bits.low
    if high != 0 {
      prove bit(a.bits, high.leading_zeros()) != bit(b.bits, high.leading_zeros())
    } else if low != 0 {
      prove bit(a.bits, 64 + low.leading_zeros()) != bit(b.bits, 64 + low.leading_zeros())
    }
  }
}

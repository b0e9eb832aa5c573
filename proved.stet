// Laws about the package, worded as the harm that mustn't happen. This file is only here for its
// proofs, and the package's users can't import it.

// The same line in stableiid.stet doesn't reach this file, since that one doesn't import it.
must be proved

import addr
import siphash
import u128 { U128 }
import ./address_table { AddressTable, Entry }
import ./candidates { Link, candidate_spec, message_spec }
import ./counters { tag_message_spec }
import ./lifetime { Lifetime }
import ./prefix { Prefix, bit, wire_bit, written_prefix }
import ./reserved { is_reserved_spec, is_subnet_anycast, is_subnet_router_anycast }
import ./secret { Secret }
import ./stableiid { Address, derive, max_attempts, usable_among }

// From the bits that a router advertised to the host's address, no bit of the prefix changes.
pub fn keeps_the_prefix(
  host_secret: Secret,
  advertised: U128,
  length: Int,
  interface: [u8],
  network: [u8],
  counter: u64,
) -> U128 {
  claim if succeeds {
    every at in 0..128 {
      if at < length { bit(result, at) == bit(advertised, at) }
    }
  }

  derive(host_secret, Prefix.new(advertised, length), interface, network, counter).bits
}

// From the 16 bytes in a router's advertisement to the 16 that the host sends, at any length.
pub fn is_safe_on_the_wire(
  host_secret: Secret,
  advertised: [u8],
  length: Int,
  interface: [u8],
  network: [u8],
  counter: u64,
) -> [u8; 16] {
  claim if succeeds {
    every at in 0..128 {
      if at < length { wire_bit(result, at) == wire_bit(advertised, at) }
    }
  }

  // The identifier isn't all zeros, and it isn't all ones up to a 7-bit anycast ID.
  claim if succeeds {
    any at in length..128 { wire_bit(result, at) == 1 }
  }

  claim if succeeds {
    any at in length..121 { wire_bit(result, at) == 0 }
  }

  derive(host_secret, Prefix.from_bytes(advertised, length), interface, network, counter).bytes()
}

// From a prefix that someone wrote down to the address that's printed for them.
pub fn keeps_the_prefix_as_text(
  host_secret: Secret,
  advertised: Str,
  interface: [u8],
  network: [u8],
  counter: u64,
) -> Text {
  claim if succeeds {
    written_prefix(advertised) is some((bits, length))
      and addr.parse_spec(result) is some(:v6(high, low))
      and every at in 0..128 {
        if at < length { bit(U128 { high, low }, at) == bit(bits, at) }
      }
  }

  "{derive(host_secret, Prefix.parse(advertised), interface, network, counter)}"
}

// The usual case in plain numbers, with none of the package's own definitions.
pub fn is_safe_on_a_64(
  host_secret: Secret,
  advertised: U128,
  interface: [u8],
  network: [u8],
  counter: u64,
) -> U128 {
  claim if succeeds { result.high == advertised.high }
  claim if succeeds { 0 < result.low < 0xffff_ffff_ffff_ff80 }
  claim if succeeds {
    not (0xfdff_ffff_ffff_ff80 <= result.low <= 0xfdff_ffff_ffff_ffff)
  }

  claim if succeeds {
    not (0x0200_5eff_fe00_0000 <= result.low <= 0x0200_5eff_feff_ffff)
  }

  derive(host_secret, Prefix.new(advertised, 64), interface, network, counter).bits
}

// Refusing every request would keep the laws above. On a /64, a host's first request gets the first
// hash, keyed by the bytes that it stored, unless that hash is in one of README.md's four ranges.
pub fn gives_the_first_hash_on_a_64(stored: [u8], link: Link) -> u64 {
  require stored.size == 16, link.prefix.length == 64

  spec hash = siphash.siphash_spec(stored, message_spec(link, 0, 0), 2, 4)

  claim (succeeds and result == hash)
    or hash == 0
    or hash >= 0xffff_ffff_ffff_ff80
    or 0xfdff_ffff_ffff_ff80 <= hash <= 0xfdff_ffff_ffff_ffff
    or 0x0200_5eff_fe00_0000 <= hash <= 0x0200_5eff_feff_ffff

  host_secret = Secret.from_bytes(stored)
  proof first_usable_comes_first(host_secret, link, max_attempts)
  spec bits = candidate_spec(host_secret, link, 0)
  prove bits.low == hash
  proof reserved_on_a_64(bits)
  derive(host_secret, link.prefix, link.interface, link.network, 0).bits.low
}

// A host keeps its address when a router changes only the bits after the prefix, or when the same
// prefix reaches it in another form.
pub fn stays_the_same(host_secret: Secret, link: Link, again: Prefix, counter: u64) -> Address {
  claim if again.length == link.prefix.length
      and again.begins(link.prefix.bits)
      and derive(host_secret, link.prefix, link.interface, link.network, counter) returns before {
    succeeds and result.bits == before.bits
  }

  proof a_prefix_has_one_form(again, link.prefix)
  derive(host_secret, again, link.interface, link.network, counter)
}

// A host is never sent back to an address that collided.
pub fn never_repeats(host_secret: Secret, link: Link, earlier: u64, later: u64) -> Bool {
  require earlier < later

  claim if succeeds { result }

  proof usable_are_distinct(host_secret, link, max_attempts)
  first = derive(host_secret, link.prefix, link.interface, link.network, earlier)
  second = derive(host_secret, link.prefix, link.interface, link.network, later)
  first.bits != second.bits
}

// An address is some attempt's candidate, exactly as it was hashed.
pub fn is_never_bent(host_secret: Secret, link: Link, counter: u64) -> U128 {
  claim if succeeds {
    any attempt in 0..max_attempts { result == candidate_spec(host_secret, link, u8(attempt)) }
  }

  proof usable_are_candidates(host_secret, link, max_attempts)
  derive(host_secret, link.prefix, link.interface, link.network, counter).bits
}

// A host's first request is refused only if every one of the attempts is reserved.
pub fn tries_every_attempt(host_secret: Secret, link: Link, attempt: u8) -> U128 {
  claim if fails {
    is_reserved_spec(candidate_spec(host_secret, link, attempt), link.prefix.length)
  }

  proof no_usable_is_lost(host_secret, link, max_attempts, attempt)
  derive(host_secret, link.prefix, link.interface, link.network, 0).bits
}

// Nor is a retry refused while there's a candidate that the host could use and hasn't been offered.
// This asks for one counter after another, as a host would, until it's offered `wanted`.
pub fn offers_every_candidate(host_secret: Secret, link: Link, attempt: u8, wanted: U128) -> Bool {
  claim if wanted == candidate_spec(host_secret, link, attempt)
      and not is_reserved_spec(wanted, link.prefix.length) {
    succeeds and result
  }

  spec usable = usable_among(host_secret, link, max_attempts)
  proof no_usable_is_lost(host_secret, link, max_attempts, attempt)
  for counter in 0..256 {
    invariant counter <= usable.size and not usable[..counter].has(wanted)

    address = derive(host_secret, link.prefix, link.interface, link.network, u64(counter))
    if address.bits == wanted { return true }
  }

  false
}

// A host that stops at its first refusal misses nothing, and one that goes on is stopped by 256.
pub fn refusal_is_final(host_secret: Secret, link: Link, earlier: u64, later: u64) {
  require earlier <= later

  claim if derive(host_secret, link.prefix, link.interface, link.network, later) returns _ {
    succeeds and later < 256
  }

  _ = derive(host_secret, link.prefix, link.interface, link.network, earlier)
}

// Whatever bytes arrive, the listing keeps each address in its place, with two hours or what it had
// left. One that passed detection isn't sent back to it. This returns the listing after the
// message.
pub fn no_advertisement_takes_an_address(
  edit addresses: AddressTable,
  message: [u8],
) -> List<Entry> {
  spec before = (old addresses).entries()

  claim result.size >= before.size
  claim every at in 0..before.size {
    result[at].prefix == before[at].prefix
      and result[at].address == before[at].address
      and (result[at].state == :tentative) == (before[at].state == :tentative)
      and result[at].valid.up_to_two_hours() >= before[at].valid.up_to_two_hours()
  }

  _ = addresses.receive(message) catch _ {}
  addresses.entries()
}

// Any address that a table lists is in the entry's /64, and outside README.md's four ranges.
pub fn lists_only_safe_addresses(addresses: AddressTable, at: Size) -> Entry? {
  claim if result is some(entry) and entry.address is some(address) {
    entry.prefix.length == 64
      and address.bits.high == entry.prefix.bits.high
      and 0 < address.bits.low < 0xffff_ffff_ffff_ff80
      and not (0xfdff_ffff_ffff_ff80 <= address.bits.low <= 0xfdff_ffff_ffff_ffff)
      and not (0x0200_5eff_fe00_0000 <= address.bits.low <= 0x0200_5eff_feff_ffff)
  }

  listed = try addresses.entries().get(at)
  if listed.address is some(address) {
    proof a_64_is_the_high_half(address.prefix, address.bits)
    proof reserved_on_a_64(address.bits)
  }

  listed
}

// A restart is never refused the bytes that were saved, and each prefix keeps its remembered
// address.
pub fn restarted(addresses: AddressTable, host_secret: Secret, link: Link) -> AddressTable {
  proved require addresses.is_for(host_secret, link)

  claim succeeds and result.is_for(host_secret, link)
  claim succeeds
    and result.remembered_address(link.prefix) == addresses.remembered_address(link.prefix)
  claim succeeds and result.entries().size == 1
  claim succeeds and result.is_unlisted_or_has(link.prefix, result.remembered_address(link.prefix))
  claim succeeds and result.limit == :forever

  AddressTable.restore(host_secret, link.interface, link.network, addresses.save())
}

pub type Step =
  | receive(List<u8>)
  | elapse(u64)
  | passed(Address)
  | duplicate(Address)
  | set_limit(Int)
  | lift_limit
  | restart

// Through any history, a prefix that comes back into the listing has the address that last passed
// detection there.
pub fn returns_to_the_address_that_passed(
  host_secret: Secret,
  link: Link,
  history: [Step],
) -> Bool {
  claim succeeds and result

  var addresses = AddressTable.new(host_secret, link.interface, link.network)
  var last_passed: U128? = none
  for step in history {
    invariant last_passed is none
      or (link.prefix.length == 64 and addresses.remembered_address(link.prefix) == last_passed)

    was_absent = step is :restart or addresses.entries().all(entry => entry.prefix != link.prefix)
    if take_step(edit addresses, host_secret, link, step) is some(address) {
      last_passed = address.bits
    }

    if was_absent and last_passed is some(bits) {
      for entry in addresses.entries() {
        if entry.prefix == link.prefix and entry.address?.bits != some(bits) { return false }
      }
    }
  }

  true
}

// After any history, no message raises a lifetime above the limit that the host last set, or adds a
// prefix with a longer one. This returns the listings before and after the message.
pub fn no_advertisement_outlasts_the_limit(
  host_secret: Secret,
  link: Link,
  history: [Step],
  message: [u8],
) -> (List<Entry>, List<Entry>) {
  spec limit = limit_after(history).length()

  claim succeeds
  claim if succeeds {
    every at, entry in result.1 {
      if result.0.get(at) is some(was) {
        entry.prefix == was.prefix
          and entry.valid.length() <= max(limit, was.valid.length())
          and entry.preferred.length() <= max(limit, was.preferred.length())
      } else {
        entry.valid.length() <= limit and entry.preferred.length() <= limit
      }
    }
  }

  var addresses = AddressTable.new(host_secret, link.interface, link.network)
  for at, step in history {
    invariant addresses.limit == limit_after(history[..at])

    _ = take_step(edit addresses, host_secret, link, step)
  }

  before = addresses.entries()
  _ = addresses.receive(message) catch _ {}
  (before, addresses.entries())
}

// The limit that the host believes it has, which is forever if it has none.
spec fn limit_after(history: [Step]) -> Lifetime {
  last = history.last() else return :forever
  next_limit(limit_after(history[..history.size - 1]), last)
}

spec fn next_limit(limit: Lifetime, step: Step) -> Lifetime {
  match step {
    :set_limit(seconds) if 1 <= seconds <= 4_294_967_294 => :seconds(u32(seconds))
    :lift_limit | :restart => :forever
    else => limit
  }
}

// Returns the address that passed detection in this step, if it has the link's prefix.
fn take_step(
  edit addresses: AddressTable,
  host_secret: Secret,
  link: Link,
  step: Step,
) -> Address? {
  proved require addresses.is_for(host_secret, link)

  claim succeeds and addresses.is_for(host_secret, link)
  claim if succeeds and link.prefix.length == 64 {
    addresses.remembered_address(link.prefix)
      == if result is some(address) {
        some(address.bits)
      } else {
        (old addresses).remembered_address(link.prefix)
      }
  }

  claim addresses.limit == next_limit((old addresses).limit, step)
  claim if succeeds and result is not none { link.prefix.length == 64 }
  claim if step is :restart or not (old addresses).lists(link.prefix) {
    addresses.is_unlisted_or_has(link.prefix, addresses.remembered_address(link.prefix))
  }

  match step {
    :receive(message) => _ = addresses.receive(message) catch _ {}
    :elapse(seconds) => addresses.elapse(seconds)
    :duplicate(address) => _ = addresses.report_duplicate(address) catch _ {}
    :passed(address) => {
      addresses.report_passed(address) catch _ { return none }
      if address.prefix == link.prefix { return address }
    }
    :set_limit(seconds) => addresses.set_limit(seconds) catch _ {}
    :lift_limit => addresses.lift_limit()
    :restart => addresses = restarted(addresses, host_secret, link)
  }

  none
}

// Two networks never share a hash's input, however their names are chosen.
pub proof fn messages_are_unambiguous(a: Link, b: Link, attempts: (u8, u8), halves: (u8, u8)) {
  require message_spec(a, attempts.0, halves.0) == message_spec(b, attempts.1, halves.1)

  claim attempts.0 == attempts.1 and halves.0 == halves.1
  claim a.prefix == b.prefix and a.interface == b.interface and a.network == b.network
}

// Saved bytes never show the hash behind one of the host's addresses, on any network.
pub proof fn a_tag_is_no_candidate(saved_on: Link, body: [u8], link: Link, attempt: u8, half: u8) {
  require half <= 1

  claim tag_message_spec(saved_on.interface, saved_on.network, body)
    != message_spec(link, attempt, half)
}

// Nor do two sets of names or counters share a tag's input.
pub proof fn tags_are_unambiguous(a: Link, b: Link, a_body: [u8], b_body: [u8]) {
  require tag_message_spec(a.interface, a.network, a_body)
    == tag_message_spec(b.interface, b.network, b_body)

  claim a.interface == b.interface and a.network == b.network and a_body == b_body
}

proof fn usable_are_distinct(host_secret: Secret, link: Link, attempts: Int) {
  require 0 <= attempts <= max_attempts

  spec usable = usable_among(host_secret, link, attempts)

  claim every i in 0..usable.size {
    every j in 0..i { usable[j] != usable[i] }
  }

  if attempts > 0 { usable_are_distinct(host_secret, link, attempts - 1) }
}

proof fn usable_are_candidates(host_secret: Secret, link: Link, attempts: Int) {
  require 0 <= attempts <= max_attempts

  claim every bits in usable_among(host_secret, link, attempts) {
    any attempt in 0..attempts { bits == candidate_spec(host_secret, link, u8(attempt)) }
  }

  if attempts > 0 { usable_are_candidates(host_secret, link, attempts - 1) }
}

proof fn no_usable_is_lost(host_secret: Secret, link: Link, attempts: Int, attempt: u8) {
  require attempt < attempts <= max_attempts

  spec bits = candidate_spec(host_secret, link, attempt)

  claim is_reserved_spec(bits, link.prefix.length)
    or usable_among(host_secret, link, attempts).has(bits)

  if attempt < attempts - 1 { no_usable_is_lost(host_secret, link, attempts - 1, attempt) }
}

proof fn first_usable_comes_first(host_secret: Secret, link: Link, attempts: Int) {
  require 1 <= attempts <= max_attempts

  spec bits = candidate_spec(host_secret, link, 0)

  claim is_reserved_spec(bits, link.prefix.length)
    or usable_among(host_secret, link, attempts).first() == some(bits)

  if attempts > 1 { first_usable_comes_first(host_secret, link, attempts - 1) }
}

proof fn reserved_on_a_64(address: U128) {
  claim is_subnet_router_anycast(address, 64) == (address.low == 0)
  claim is_subnet_anycast(address, 64) == (address.low >= 0xffff_ffff_ffff_ff80)
}

proof fn a_64_is_the_high_half(prefix: Prefix, address: U128) {
  claim if prefix.length == 64 and prefix.begins(address) { address.high == prefix.bits.high } by {
    spec difference = address.high ^ prefix.bits.high
    if difference != 0 {
      prove bit(address, difference.leading_zeros()) != bit(prefix.bits, difference.leading_zeros())
    }
  }
}

proof fn a_prefix_has_one_form(a: Prefix, b: Prefix) {
  claim if a.length == b.length and a.begins(b.bits) { a == b } by {
    // If they differ, their exclusive or shows the first bit at which they do.
    spec high = a.bits.high ^ b.bits.high
    spec low = a.bits.low ^ b.bits.low
    if high != 0 {
      prove bit(a.bits, high.leading_zeros()) != bit(b.bits, high.leading_zeros())
    } else if low != 0 {
      prove bit(a.bits, 64 + low.leading_zeros()) != bit(b.bits, 64 + low.leading_zeros())
    }
  }
}

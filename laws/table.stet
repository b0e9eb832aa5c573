// The laws of the address table, whatever bytes arrive and whatever its host does.

import u128 { U128 }
import ../address_table { AddressTable, Entry }
import ../candidates { Link }
import ../lifetime { Lifetime }
import ../secret { Secret }
import ../stableiid { Address }
import ./lemmas { a_64_is_the_high_half, reserved_on_a_64 }
import ./reserved_ranges { is_in_a_reserved_range }

// Whatever bytes arrive, the listing keeps each address in its place, with two hours or what it had
// left. One that passed detection isn't sent back to it. This returns the listing after the
// message.
pub fn no_advertisement_takes_an_address(
  edit addresses: AddressTable,
  message: [u8],
) -> List<Entry> {
  spec before = (old addresses).entries()

  claim result.size >= before.size
  claim every at in 0..before.size {
    result[at].prefix == before[at].prefix
      and result[at].address == before[at].address
      and (result[at].state == :tentative) == (before[at].state == :tentative)
      and result[at].valid.up_to_two_hours() >= before[at].valid.up_to_two_hours()
  }

  _ = addresses.receive(message) catch _ {}
  addresses.entries()
}

// Any address that a table lists is in the entry's /64, and outside README.md's four ranges.
pub fn lists_only_safe_addresses(addresses: AddressTable, at: Size) -> Entry? {
  claim if result is some(entry) and entry.address is some(address) {
    entry.prefix.length == 64
      and address.bits.high == entry.prefix.bits.high
      and not is_in_a_reserved_range(address.bits.low)
  }

  listed = try addresses.entries().get(at)
  if listed.address is some(address) {
    proof a_64_is_the_high_half(address.prefix, address.bits)
    proof reserved_on_a_64(address.bits)
  }

  listed
}

// A restart is never refused the bytes that were saved, and each prefix keeps its remembered
// address.
pub fn restarted(addresses: AddressTable, host_secret: Secret, link: Link) -> AddressTable {
  proved require addresses.is_for(host_secret, link)

  claim succeeds and result.is_for(host_secret, link)
  claim succeeds
    and result.remembered_address(link.prefix) == addresses.remembered_address(link.prefix)
  claim succeeds and result.entries().size == 1
  claim succeeds and result.is_unlisted_or_has(link.prefix, result.remembered_address(link.prefix))
  claim succeeds and result.limit == :forever

  AddressTable.restore(host_secret, link.interface, link.network, addresses.save())
}

pub type Step =
  | receive(List<u8>)
  | elapse(u64)
  | passed(Address)
  | duplicate(Address)
  | set_limit(Int)
  | lift_limit
  | restart

// Through any history, a prefix that comes back into the listing has the address that last passed
// detection there.
pub fn returns_to_the_address_that_passed(
  host_secret: Secret,
  link: Link,
  history: [Step],
) -> Bool {
  claim succeeds and result

  var addresses = AddressTable.new(host_secret, link.interface, link.network)
  var last_passed: U128? = none
  for step in history {
    invariant last_passed is none
      or (link.prefix.length == 64 and addresses.remembered_address(link.prefix) == last_passed)

    was_absent = step is :restart or addresses.entries().all(entry => entry.prefix != link.prefix)
    if take_step(edit addresses, host_secret, link, step) is some(address) {
      last_passed = address.bits
    }

    if was_absent and last_passed is some(bits) {
      for entry in addresses.entries() {
        if entry.prefix == link.prefix and entry.address?.bits != some(bits) { return false }
      }
    }
  }

  true
}

// After any history, no message raises a lifetime above the limit that the host last set, or adds a
// prefix with a longer one. This returns the listings before and after the message.
pub fn no_advertisement_outlasts_the_limit(
  host_secret: Secret,
  link: Link,
  history: [Step],
  message: [u8],
) -> (List<Entry>, List<Entry>) {
  spec limit = limit_after(history).length()

  claim succeeds
  claim if succeeds {
    every at, entry in result.1 {
      if result.0.get(at) is some(was) {
        entry.prefix == was.prefix
          and entry.valid.length() <= max(limit, was.valid.length())
          and entry.preferred.length() <= max(limit, was.preferred.length())
      } else {
        entry.valid.length() <= limit and entry.preferred.length() <= limit
      }
    }
  }

  var addresses = AddressTable.new(host_secret, link.interface, link.network)
  for at, step in history {
    invariant addresses.limit == limit_after(history[..at])

    _ = take_step(edit addresses, host_secret, link, step)
  }

  before = addresses.entries()
  _ = addresses.receive(message) catch _ {}
  (before, addresses.entries())
}

// The limit that the host believes it has, which is forever if it has none.
spec fn limit_after(history: [Step]) -> Lifetime {
  last = history.last() else return :forever
  next_limit(limit_after(history[..history.size - 1]), last)
}

spec fn next_limit(limit: Lifetime, step: Step) -> Lifetime {
  match step {
    :set_limit(seconds) if 1 <= seconds <= 4_294_967_294 => :seconds(u32(seconds))
    :lift_limit | :restart => :forever
    else => limit
  }
}

// Returns the address that passed detection in this step, if it has the link's prefix.
fn take_step(
  edit addresses: AddressTable,
  host_secret: Secret,
  link: Link,
  step: Step,
) -> Address? {
  proved require addresses.is_for(host_secret, link)

  claim succeeds and addresses.is_for(host_secret, link)
  claim if succeeds and link.prefix.length == 64 {
    addresses.remembered_address(link.prefix)
      == if result is some(address) {
        some(address.bits)
      } else {
        (old addresses).remembered_address(link.prefix)
      }
  }

  claim addresses.limit == next_limit((old addresses).limit, step)
  claim if succeeds and result is not none { link.prefix.length == 64 }
  claim if step is :restart or not (old addresses).lists(link.prefix) {
    addresses.is_unlisted_or_has(link.prefix, addresses.remembered_address(link.prefix))
  }

  match step {
    :receive(message) => _ = addresses.receive(message) catch _ {}
    :elapse(seconds) => addresses.elapse(seconds)
    :duplicate(address) => _ = addresses.report_duplicate(address) catch _ {}
    :passed(address) => {
      addresses.report_passed(address) catch _ { return none }
      if address.prefix == link.prefix { return address }
    }
    :set_limit(seconds) => addresses.set_limit(seconds) catch _ {}
    :lift_limit => addresses.lift_limit()
    :restart => addresses = restarted(addresses, host_secret, link)
  }

  none
}

// The laws of the address table, whatever bytes arrive and whatever its host does.

import u128 { U128 }
import ../address_table { AddressTable, Entry }
import ../identity { Identity }
import ../lifetime { Lifetime }
import ../prefix { Prefix }
import ../stableiid { Address }
import ./lemmas { a_64_is_the_high_half, reserved_on_a_64 }
import ./reserved_ranges { is_in_a_reserved_range }

// Whatever bytes arrive, the listing keeps each address in its place, with two hours or what it had
// left. One that passed detection isn't sent back to it. This returns the listing after the
// message.
pub fn no_advertisement_takes_an_address(
  edit addresses: AddressTable,
  message: [u8],
) -> List<Entry> {
  spec before = (old addresses).entries()

  claim result.size >= before.size
  claim every at in 0..before.size {
    result[at].prefix == before[at].prefix
      and result[at].address == before[at].address
      and (result[at].state == :tentative) == (before[at].state == :tentative)
      and result[at].valid.up_to_two_hours() >= before[at].valid.up_to_two_hours()
  }

  _ = addresses.receive(message) catch _ {}
  addresses.entries()
}

// Any address that a table lists is in the entry's /64, and outside README.md's four ranges.
pub fn lists_only_safe_addresses(addresses: AddressTable, at: Size) -> Entry? {
  claim if result is some(entry) and entry.address is some(address) {
    entry.prefix.length == 64
      and address.bits.high == entry.prefix.bits.high
      and not is_in_a_reserved_range(address.bits.low)
  }

  listed = try addresses.entries().get(at)
  if listed.address is some(address) {
    proof a_64_is_the_high_half(address.prefix, address.bits)
    proof reserved_on_a_64(address.bits)
  }

  listed
}

// A restart is never refused the bytes that were saved, and keeps every remembered address.
pub fn restarted(addresses: AddressTable, identity: Identity) -> AddressTable {
  proved require addresses.is_for(identity)

  claim succeeds and result.is_for(identity)
  claim succeeds and every prefix: Prefix {
    result.remembered_address(prefix) == addresses.remembered_address(prefix)
  }

  claim succeeds and result.entries().size == 1
  claim succeeds and every prefix: Prefix {
    result.is_unlisted_or_has(prefix, result.remembered_address(prefix))
  }

  claim succeeds and result.limit == :forever

  AddressTable.restore(identity.host_secret, identity.interface, identity.network, addresses.save())
}

// Each thing that a host can do with its table. A history is a list of them.
pub type Step =
  | receive(List<u8>)
  | elapse(u64)
  | passed(Address)
  | duplicate(Address)
  | set_limit(Int)
  | lift_limit
  | restart

// The host carries on after a call that's refused.
fn take_step(edit addresses: AddressTable, identity: Identity, step: Step) {
  proved require addresses.is_for(identity)

  claim succeeds and addresses.is_for(identity)

  match step {
    :receive(message) => _ = addresses.receive(message) catch _ {}
    :elapse(seconds) => addresses.elapse(seconds)
    :passed(address) => addresses.report_passed(address) catch _ {}
    :duplicate(address) => _ = addresses.report_duplicate(address) catch _ {}
    :set_limit(seconds) => addresses.set_limit(seconds) catch _ {}
    :lift_limit => addresses.lift_limit()
    :restart => addresses = restarted(addresses, identity)
  }
}

// Through any history, a prefix that comes back into the listing has the address that last passed
// detection there.
pub fn returns_to_the_address_that_passed(
  identity: Identity,
  prefix: Prefix,
  history: [Step],
) -> Bool {
  claim succeeds and result

  var addresses = AddressTable.new(identity.host_secret, identity.interface, identity.network)
  var last_passed: U128? = none
  for step in history {
    invariant last_passed is none
      or (prefix.length == 64 and addresses.remembered_address(prefix) == last_passed)

    was_absent = step is :restart or addresses.entries().all(entry => entry.prefix != prefix)
    if remembers_only_what_passed(edit addresses, identity, prefix, step) is some(address) {
      last_passed = address.bits
    }

    if was_absent and last_passed is some(bits) {
      for entry in addresses.entries() {
        if entry.prefix == prefix and entry.address?.bits != some(bits) { return false }
      }
    }
  }

  true
}

// In one step, a prefix's remembered address only changes to one that passes there, and a prefix
// that comes back has it. This returns the address that passed there, if one did.
fn remembers_only_what_passed(
  edit addresses: AddressTable,
  identity: Identity,
  prefix: Prefix,
  step: Step,
) -> Address? {
  proved require addresses.is_for(identity)

  spec before = (old addresses).remembered_address(prefix)

  claim succeeds and addresses.is_for(identity)
  claim if succeeds and prefix.length == 64 {
    addresses.remembered_address(prefix)
      == if result is some(address) { some(address.bits) } else { before }
  }

  claim if succeeds and result is not none { prefix.length == 64 }
  claim if step is :restart or not (old addresses).lists(prefix) {
    addresses.is_unlisted_or_has(prefix, addresses.remembered_address(prefix))
  }

  listing = addresses.entries()
  take_step(edit addresses, identity, step)
  :passed(address) = step else return none
  was_listed = listing.any(entry => entry.address == some(address))
  if was_listed and address.prefix == prefix { address } else { none }
}

// After any history, no message raises a lifetime above the limit that the host last set, or adds a
// prefix with a longer one. This returns the listings before and after the message.
pub fn no_advertisement_outlasts_the_limit(
  identity: Identity,
  history: [Step],
  message: [u8],
) -> (List<Entry>, List<Entry>) {
  spec limit = limit_after(history).length()

  claim succeeds
  claim if succeeds {
    every at, entry in result.1 {
      if result.0.get(at) is some(was) {
        entry.prefix == was.prefix
          and entry.valid.length() <= max(limit, was.valid.length())
          and entry.preferred.length() <= max(limit, was.preferred.length())
      } else {
        entry.valid.length() <= limit and entry.preferred.length() <= limit
      }
    }
  }

  var addresses = AddressTable.new(identity.host_secret, identity.interface, identity.network)
  for at, step in history {
    invariant addresses.limit == limit_after(history[..at])

    keeps_its_limit(edit addresses, identity, step)
  }

  before = addresses.entries()
  _ = addresses.receive(message) catch _ {}
  (before, addresses.entries())
}

// In one step, the limit only changes if the host sets it, lifts it or restarts.
fn keeps_its_limit(edit addresses: AddressTable, identity: Identity, step: Step) {
  proved require addresses.is_for(identity)

  claim succeeds and addresses.is_for(identity)
  claim addresses.limit == next_limit((old addresses).limit, step)

  take_step(edit addresses, identity, step)
}

// The limit that the host believes it has, which is forever if it has none.
spec fn limit_after(history: [Step]) -> Lifetime {
  last = history.last() else return :forever
  next_limit(limit_after(history[..history.size - 1]), last)
}

spec fn next_limit(limit: Lifetime, step: Step) -> Lifetime {
  match step {
    :set_limit(seconds) if 1 <= seconds <= 4_294_967_294 => :seconds(u32(seconds))
    :lift_limit | :restart => :forever
    else => limit
  }
}

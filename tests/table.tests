// The address table, as a user sees it.

import codec
import stableiid { Address, AddressTable, BadLimit, BadSave, NotHeld, Outcome, Prefix, Secret }
import ./messages { forever, message, option }

const p = "2001:db8:1:2::/64"
const a = "2001:db8:1:2:85cc:22a3:2f1b:43f9"
const b = "2001:db8:1:2:a07f:3eb6:c17e:f7f1"
const link_local = "fe80::de91:fc22:895a:ed27 tentative forever/forever"

// An MTU option, and then P.
const m: List<u8> = codec.from_hex(
  "86000000400007080000000000000000"
    + "05010000000005dc"
    + "030440c0000151800000384000000000"
    + "20010db8000100020000000000000000"
) else panic("it's hex")

fn new_table() -> AddressTable {
  AddressTable.new(Secret.from_bytes("sixteen byte key"), "wlan0", "home")
}

fn listing(addresses: AddressTable) -> List<Text> {
  addresses.entries().map(entry => {
    name = if entry.address is some(address) { "{address}" } else { "{entry.prefix}" }
    "{name} {entry.state.name} {entry.valid}/{entry.preferred}"
  })
}

fn address_for(prefix: Str, counter: Int) -> Address {
  stableiid.derive(
    Secret.from_bytes("sixteen byte key"),
    Prefix.parse(prefix),
    "wlan0",
    "home",
    u64(counter),
  )
}

test "a table starts with the link-local address, and an advertisement adds to it" {
  var addresses = new_table()
  expect listing(addresses) == [link_local]
  expect addresses.receive(m) == [:added]
  expect listing(addresses) == [link_local, "{a} tentative 86400/14400"]
  expect addresses.entries().map(entry => "{entry.prefix}") == ["fe80::/64", p]
}

test "each option is ignored for its first reason, or else taken" {
  var addresses = new_table()
  outcomes = addresses.receive(message([
    option(p, flags: 0x80),
    option("2001:db8:1::/56"),
    option("fe90::/64"),
    option("ff02::/64"),
    option(p, 600, 601),
    option(p, 0, 0),
    option("fd00::1/64", forever, forever),
  ]))

  expect outcomes == [
    :ignored(:not_autonomous),
    :ignored(:not_a_64),
    :ignored(:link_local_or_multicast),
    :ignored(:link_local_or_multicast),
    :ignored(:preferred_exceeds_valid),
    :ignored(:new_but_expired),
    :added,
  ]
  expect listing(addresses) == [link_local, "fd00::578c:d9d6:d164:bf07 tentative forever/forever"]
}

test "a malformed message changes nothing, even if it begins well" {
  var addresses = new_table()
  expect addresses.receive(m[..m.size - 1]) fails :bad_option(24)
  expect addresses.receive(concat([m, [1, 0, 0, 0, 0, 0, 0, 0]])) fails :bad_option(56)
  expect listing(addresses) == [link_local]
}

test "a table holds 16 prefixes, and still refreshes them when it's full" {
  var addresses = new_table()
  prefixes = List.filled_by(16, n => "2001:db8:0:{(n + 1).hex(1)}::/64")
  options = prefixes.map(prefix => option(prefix))
  expect addresses.receive(message(options + [options[0]]))
    == List.filled(15, Outcome.added) + [:ignored(:table_full), :refreshed]
  expect addresses.entries()[1..].map(entry => "{entry.prefix}") == prefixes[..15]
  expect addresses.receive(message([option(p, 0, 0)])) == [:ignored(:new_but_expired)]
}

test "an option sees what the earlier ones in its message did" {
  var addresses = new_table()
  expect addresses.receive(message([option(p), option("2001:db8:1:2::9/64", 0, 0)]))
    == [:added, :refreshed]
  expect listing(addresses) == [link_local, "{a} tentative 7200/0"]
}

test "a duplicate is replaced by the next counter's address, once" {
  var addresses = new_table()
  _ = addresses.receive(m)
  if each(false, true) { addresses.report_passed(address_for(p, 0)) }
  expect addresses.report_duplicate(address_for(p, 0)) == :next(address_for(p, 1))
  expect listing(addresses) == [link_local, "{b} tentative 86400/14400"]

  expect addresses.report_duplicate(address_for(p, 0)) fails NotHeld { .. }
  expect addresses.report_passed(address_for(p, 0)) fails NotHeld { .. }
  expect addresses.report_passed(address_for("fd00::/64", 0)) fails NotHeld { .. }
  expect listing(addresses) == [link_local, "{b} tentative 86400/14400"]
  expect "{NotHeld { address: address_for(p, 0) }}" == "the table doesn't hold {a}"
}

test "an address that passed is preferred just while it has a preferred lifetime" {
  var addresses = new_table()
  _ = addresses.receive(message([option(p, 600, 0)]))
  expect listing(addresses) == [link_local, "{a} tentative 600/0"]
  addresses.report_passed(address_for(p, 0))
  expect listing(addresses) == [link_local, "{a} deprecated 600/0"]
  _ = addresses.receive(m)
  addresses.report_passed(address_for(p, 0))
  expect listing(addresses) == [link_local, "{a} preferred 86400/14400"]
}

test "a prefix fails when its attempts run out, and stays failed until it leaves" {
  var addresses = new_table()
  _ = addresses.receive(m)
  for counter in 0..255 {
    expect addresses.report_duplicate(address_for(p, counter)) == :next(address_for(p, counter + 1))
  }

  expect addresses.report_duplicate(address_for(p, 255)) == :exhausted
  expect addresses.report_passed(address_for(p, 255)) fails NotHeld { .. }
  expect addresses.receive(m) == [:refreshed]
  expect listing(addresses) == [link_local, "{p} failed 86400/14400"]

  addresses.elapse(86400)
  expect listing(addresses) == [link_local]
  expect addresses.receive(m) == [:added]
  expect listing(addresses) == [link_local, "{a} tentative 86400/14400"]
}

test "an address is preferred, then deprecated, and then gone" {
  var addresses = new_table()
  _ = addresses.receive(m)
  addresses.report_passed(address_for(p, 0))
  addresses.elapse(14399)
  expect listing(addresses) == [link_local, "{a} preferred 72001/1"]
  addresses.elapse(1)
  expect listing(addresses) == [link_local, "{a} deprecated 72000/0"]
  addresses.elapse(72000)
  expect listing(addresses) == [link_local]
  expect addresses.report_passed(address_for(p, 0)) fails NotHeld { .. }
}

test "a refresh can't cut a valid lifetime below two hours, or what's left" {
  var addresses = new_table()
  _ = addresses.receive(m)
  addresses.report_passed(address_for(p, 0))
  expect addresses.receive(message([option(p, 0, 0)])) == [:refreshed]
  expect listing(addresses) == [link_local, "{a} deprecated 7200/0"]
  addresses.elapse(200)
  _ = addresses.receive(message([option(p, 60, 30)]))
  expect listing(addresses) == [link_local, "{a} preferred 7000/30"]
  _ = addresses.receive(message([option(p, 7100, 30)]))
  expect listing(addresses) == [link_local, "{a} preferred 7100/30"]
}

test "the prefixes that outlast another keep their order" {
  var addresses = new_table()
  _ = addresses.receive(message([
    option(p, 1, 1),
    option("fd02::/64", forever),
    option("fd01::/64", forever),
  ]))
  addresses.elapse(each(u64(1), 1 << 32, u64.max_value()))
  _ = addresses.receive(m)
  expect addresses.entries().map(entry => "{entry.prefix}")
    == ["fe80::/64", "fd02::/64", "fd01::/64", p]
}

fn restored(saved: [u8]) -> AddressTable {
  AddressTable.restore(Secret.from_bytes("sixteen byte key"), "wlan0", "home", saved)
}

// Returns a table in which A was a duplicate, and B passed.
fn table_with_b() -> AddressTable {
  var addresses = new_table()
  _ = addresses.receive(m)
  _ = addresses.report_duplicate(address_for(p, 0))
  addresses.report_passed(address_for(p, 1))
  addresses
}

test "a restart restores only a counter that passed" {
  var addresses = new_table()
  _ = addresses.receive(m)
  _ = addresses.report_duplicate(address_for(p, 0))
  var early = restored(addresses.save())
  _ = early.receive(m)
  expect listing(early) == [link_local, "{a} tentative 86400/14400"]

  addresses.report_passed(address_for(p, 1))
  var late = restored(addresses.save())
  expect listing(late) == [link_local]
  _ = late.receive(m)
  expect listing(late) == [link_local, "{b} tentative 86400/14400"]
}

test "old saved bytes open, and send a prefix back to the counter that it had then" {
  var addresses = table_with_b()
  backup = addresses.save()
  _ = addresses.report_duplicate(address_for(p, 1))
  addresses.report_passed(address_for(p, 2))

  addresses = restored(backup)
  _ = addresses.receive(m)
  expect listing(addresses) == [link_local, "{b} tentative 86400/14400"]
}

test "a counter outlasts later collisions, its prefix, and restarts that never see the prefix" {
  var addresses = table_with_b()
  for counter in 1..each(1, 2, 256) { _ = addresses.report_duplicate(address_for(p, counter)) }
  addresses.elapse(86400)
  for _ in 0..each(0, 1, 2) { addresses = restored(addresses.save()) }
  expect addresses.receive(m) == [:added]
  expect listing(addresses) == [link_local, "{b} tentative 86400/14400"]
}

test "the link-local address keeps its counter too, up to the last" {
  var addresses = new_table()
  last = each(1, 255)
  for counter in 0..last {
    _ = addresses.report_duplicate(address_for("fe80::/64", counter))
  }

  addresses.report_passed(address_for("fe80::/64", last))
  expect listing(restored(addresses.save()))
    == ["{address_for("fe80::/64", last)} tentative forever/forever"]
}

test "the saved bytes don't grow for prefixes that never collided" {
  var addresses = table_with_b()
  before = addresses.save()
  for n in 1..100 {
    _ = addresses.receive(message([option("fd00:{n}::/64", 1, 1)]))
    addresses.report_passed(address_for("fd00:{n}::/64", 0))
    addresses.elapse(1)
  }

  expect addresses.save() == before
}

test "bytes that were saved under other inputs are refused" {
  saved = each(new_table(), table_with_b()).save()
  (key, interface, network) = each(
    ("sixteen byte key", "wlan0", "cafe"),
    ("sixteen byte key", "eth0", "home"),
    ("sixteen byte kez", "wlan0", "home"),
    ("sixteen byte key", "wlan", "0home"),
    ("sixteen byte key", "home", "wlan0"),
  )
  expect AddressTable.restore(Secret.from_bytes(key), interface, network, saved) fails BadSave {}
}

test "damaged bytes are refused" {
  saved = table_with_b().save()
  for size in 0..saved.size { expect restored(saved[..size]) fails BadSave {} }
  expect restored(concat([saved, [0]])) fails BadSave {}
  for at in 0..8 * saved.size {
    var flipped = copy saved
    flipped[at / 8] ^= u8(1 << (at % 8))
    expect restored(flipped) fails BadSave {}
  }

  expect "{BadSave {}}"
    == "those bytes are damaged, or were saved under another secret, interface or network"
}

// Hosts have these bytes on their disks, so every later version has to open them. They were worked
// out from the description of Stet's binary format, with OpenSSL's SipHash.
test "the saved bytes are fixed" {
  saved = codec.from_hex("81a6ba621f02000100b80d012001" + "69911e5227c08b9e") else panic("it's hex")
  expect table_with_b().save() == saved

  var addresses = restored(saved)
  _ = addresses.receive(m)
  expect listing(addresses) == [link_local, "{b} tentative 86400/14400"]
}

fn table_with_limit(seconds: Int) -> AddressTable {
  var addresses = new_table()
  addresses.set_limit(seconds)
  addresses
}

test "a limit cuts just the lifetimes that are longer" {
  var addresses = table_with_limit(36000)
  expect addresses.receive(m) == [:added]
  expect listing(addresses) == [link_local, "{a} tentative 36000/14400"]
  expect addresses.receive(message([option(p, forever, forever)])) == [:refreshed]
  expect listing(addresses) == [link_local, "{a} tentative 36000/36000"]
  expect addresses.receive(message([option(p, 9000, 600)])) == [:refreshed]
  expect listing(addresses) == [link_local, "{a} tentative 9000/600"]
}

test "a limit under two hours holds for a prefix that was added under it" {
  var addresses = table_with_limit(3600)
  expect addresses.receive(m) == [:added]
  expect listing(addresses) == [link_local, "{a} tentative 3600/3600"]
  addresses.report_passed(address_for(p, 0))
  addresses.elapse(1000)
  expect listing(addresses) == [link_local, "{a} preferred 2600/2600"]
  expect addresses.receive(m) == [:refreshed]
  expect listing(addresses) == [link_local, "{a} preferred 3600/3600"]
  addresses.elapse(3600)
  expect listing(addresses) == [link_local]
}

test "setting or lifting a limit only shows when a prefix is next advertised" {
  var addresses = new_table()
  _ = addresses.receive(message([option(p, forever, forever)]))
  addresses.report_passed(address_for(p, 0))
  addresses.set_limit(10000)
  addresses.elapse(20000)
  expect listing(addresses) == [link_local, "{a} preferred forever/forever"]
  expect addresses.receive(m) == [:refreshed]
  expect listing(addresses) == [link_local, "{a} preferred 10000/10000"]
  addresses.lift_limit()
  expect listing(addresses) == [link_local, "{a} preferred 10000/10000"]
  _ = addresses.receive(m)
  expect listing(addresses) == [link_local, "{a} preferred 86400/14400"]
}

test "an option is judged by its lifetimes as advertised, and a refused limit keeps the old one" {
  var addresses = table_with_limit(10000)
  expect addresses.receive(message([option(p, 20000, 30000)]))
    == [:ignored(:preferred_exceeds_valid)]
  bad = each(0, -1, 4294967295, 4294967296, 4294967297, Int.min_value(), Int.max_value())
  expect addresses.set_limit(bad) fails BadLimit { .. }
  expect addresses.receive(m) == [:added]
  expect listing(addresses) == [link_local, "{a} tentative 10000/10000"]
}

test "a limit can be from 1 to 4294967294 seconds" {
  var addresses = table_with_limit(10000)
  limit = each(1, 4294967294)
  addresses.set_limit(limit)
  expect addresses.receive(message([option(p, forever, forever)])) == [:added]
  expect listing(addresses) == [link_local, "{a} tentative {limit}/{limit}"]
  expect "{BadLimit { seconds: 0 }}" == "a limit is from 1 to 4294967294 seconds, and not 0"
}

test "everlasting prefixes only fill the table until the limit has passed" {
  var addresses = table_with_limit(86400)
  options = List.filled_by(15, n => option("fd00:0:0:{(n + 1).hex(1)}::/64", forever, forever))
  expect addresses.receive(message(options)) == List.filled(15, Outcome.added)
  addresses.elapse(86399)
  expect addresses.receive(m) == [:ignored(:table_full)]
  addresses.elapse(1)
  expect listing(addresses) == [link_local]
  expect addresses.receive(m) == [:added]
  expect listing(addresses) == [link_local, "{a} tentative 86400/14400"]
}

test "a limit isn't saved" {
  var addresses = table_with_limit(10000)
  _ = addresses.receive(m)
  _ = addresses.report_duplicate(address_for(p, 0))
  expect listing(addresses) == [link_local, "{b} tentative 10000/10000"]
  addresses.report_passed(address_for(p, 1))
  expect addresses.save() == table_with_b().save()

  var later = restored(addresses.save())
  expect later.receive(m) == [:added]
  expect listing(later) == [link_local, "{b} tentative 86400/14400"]
}

test "a short limit doesn't let an advertisement take away two hours, or renew them" {
  var addresses = new_table()
  _ = addresses.receive(message([option(p, each(forever, 86400, 7200), 600)]))
  addresses.set_limit(3600)
  expect addresses.receive(m) == [:refreshed]
  expect listing(addresses) == [link_local, "{a} tentative 7200/3600"]
  addresses.elapse(1000)
  _ = addresses.receive(m)
  expect listing(addresses) == [link_local, "{a} tentative 6200/3600"]
  addresses.elapse(3000)
  _ = addresses.receive(m)
  expect listing(addresses) == [link_local, "{a} tentative 3600/3600"]
}

// The rest show what README.md says that a hostile neighbor can do, and what a host can do in turn.

test "a forged advertisement takes an address in two hours, unless its router advertises again" {
  var addresses = table_with_b()
  if each(false, true) { addresses.set_limit(each(60, 36000)) }
  _ = addresses.receive(message([option(p, 0, 0)]))
  expect listing(addresses) == [link_local, "{b} deprecated 7200/0"]
  addresses.elapse(7199)

  var unheard = copy addresses
  unheard.elapse(1)
  expect listing(unheard) == [link_local]

  expect addresses.receive(m) == [:refreshed]
  addresses.elapse(1)
  expect addresses.entries()[1].state == :preferred
}

test "repeating one message before the limit runs out keeps the table full" {
  var addresses = table_with_limit(36000)
  flood =
    message(List.filled_by(15, n => option("fd00:0:0:{(n + 1).hex(1)}::/64", forever, forever)))
  expect addresses.receive(flood) == List.filled(15, Outcome.added)
  addresses.elapse(35999)
  expect addresses.receive(flood) == List.filled(15, Outcome.refreshed)
  addresses.elapse(35999)
  expect addresses.receive(m) == [:ignored(:table_full)]

  // Opening the table again makes room at once, and a prefix that gets in first keeps its place.
  var reopened = restored(addresses.save())
  expect reopened.receive(m) == [:added]
  _ = reopened.receive(flood)
  expect reopened.receive(m) == [:refreshed]

  addresses.elapse(1)
  expect addresses.receive(m) == [:added]
  expect listing(addresses) == [link_local, "{a} tentative 36000/14400"]
}

test "a failed prefix stays failed while it's advertised, until the table is opened again" {
  var addresses = table_with_b()
  addresses.set_limit(36000)
  for counter in 1..256 { _ = addresses.report_duplicate(address_for(p, counter)) }
  for _ in 0..365 * 24 {
    addresses.elapse(3600)
    expect addresses.receive(m) == [:refreshed]
  }

  expect listing(addresses) == [link_local, "{p} failed 36000/14400"]

  addresses = restored(addresses.save())
  _ = addresses.receive(m)
  expect listing(addresses) == [link_local, "{b} tentative 86400/14400"]
}

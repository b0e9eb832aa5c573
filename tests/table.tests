// The address table, as a user sees it.

import stableiid { AddressTable, BadLimit, BadSave, NotHeld, Outcome, Secret }
import ./fixtures {
  a, address_for, b, interface, key, l0_line, link_local, listing, m, network, new_table, p,
  restored, saved_with_b, table_with_b, table_with_limit,
}
import ./messages { fifteen_prefixes, forever, message, option }

test "a table starts with the link-local address, and an advertisement adds to it" {
  var addresses = new_table()
  expect listing(addresses) == [l0_line]
  expect addresses.receive(m) == [:added]
  expect listing(addresses) == [l0_line, "{a} tentative 86400/14400"]
  expect addresses.entries().map(entry => "{entry.prefix}") == [link_local, p]
}

test "each option is ignored for its first reason, or else taken" {
  var addresses = new_table()
  outcomes = addresses.receive(message([
    option(p, flags: 0x80),
    option("2001:db8:1::/56"),
    option("fe90::/64"),
    option("ff02::/64"),
    option(p, 600, 601),
    option(p, 0, 0),
    option("fd00::1/64", forever, forever),
  ]))

  expect outcomes == [
    :ignored(:not_autonomous),
    :ignored(:not_a_64),
    :ignored(:link_local_or_multicast),
    :ignored(:link_local_or_multicast),
    :ignored(:preferred_exceeds_valid),
    :ignored(:new_but_expired),
    :added,
  ]
  expect listing(addresses) == [l0_line, "fd00::578c:d9d6:d164:bf07 tentative forever/forever"]
}

test "a malformed message changes nothing, even if it begins well" {
  var addresses = new_table()
  expect addresses.receive(m[..m.size - 1]) fails :bad_option(24)
  expect addresses.receive(concat([m, [1, 0, 0, 0, 0, 0, 0, 0]])) fails :bad_option(56)
  expect listing(addresses) == [l0_line]
}

test "a table holds 16 prefixes, and still refreshes them when it's full" {
  var addresses = new_table()
  prefixes = List.filled_by(16, n => "2001:db8:0:{(n + 1).hex(1)}::/64")
  options = prefixes.map(prefix => option(prefix))
  expect addresses.receive(message(options + [options[0]]))
    == List.filled(15, Outcome.added) + [:ignored(:table_full), :refreshed]
  expect addresses.entries()[1..].map(entry => "{entry.prefix}") == prefixes[..15]
  expect addresses.receive(message([option(p, 0, 0)])) == [:ignored(:new_but_expired)]
}

test "an option sees what the earlier ones in its message did" {
  var addresses = new_table()
  expect addresses.receive(message([option(p), option("2001:db8:1:2::9/64", 0, 0)]))
    == [:added, :refreshed]
  expect listing(addresses) == [l0_line, "{a} tentative 7200/0"]
}

test "a duplicate is replaced by the next counter's address, once" {
  var addresses = new_table()
  _ = addresses.receive(m)
  if each(false, true) { addresses.report_passed(address_for(p, 0)) }
  expect addresses.report_duplicate(address_for(p, 0)) == :next(address_for(p, 1))
  expect listing(addresses) == [l0_line, "{b} tentative 86400/14400"]

  expect addresses.report_duplicate(address_for(p, 0)) fails NotHeld { .. }
  expect addresses.report_passed(address_for(p, 0)) fails NotHeld { .. }
  expect addresses.report_passed(address_for("fd00::/64", 0)) fails NotHeld { .. }
  expect listing(addresses) == [l0_line, "{b} tentative 86400/14400"]
  expect "{NotHeld { address: address_for(p, 0) }}" == "the table doesn't hold {a}"
}

test "an address that passed is preferred just while it has a preferred lifetime" {
  var addresses = new_table()
  _ = addresses.receive(message([option(p, 600, 0)]))
  expect listing(addresses) == [l0_line, "{a} tentative 600/0"]
  addresses.report_passed(address_for(p, 0))
  expect listing(addresses) == [l0_line, "{a} deprecated 600/0"]
  _ = addresses.receive(m)
  addresses.report_passed(address_for(p, 0))
  expect listing(addresses) == [l0_line, "{a} preferred 86400/14400"]
}

test "a prefix fails when its attempts run out, and stays failed until it leaves" {
  var addresses = new_table()
  _ = addresses.receive(m)
  for counter in 0..255 {
    expect addresses.report_duplicate(address_for(p, counter)) == :next(address_for(p, counter + 1))
  }

  expect addresses.report_duplicate(address_for(p, 255)) == :exhausted
  expect addresses.report_passed(address_for(p, 255)) fails NotHeld { .. }
  expect addresses.receive(m) == [:refreshed]
  expect listing(addresses) == [l0_line, "{p} failed 86400/14400"]

  addresses.elapse(86400)
  expect listing(addresses) == [l0_line]
  expect addresses.receive(m) == [:added]
  expect listing(addresses) == [l0_line, "{a} tentative 86400/14400"]
}

test "an address is preferred, then deprecated, and then gone" {
  var addresses = new_table()
  _ = addresses.receive(m)
  addresses.report_passed(address_for(p, 0))
  addresses.elapse(14399)
  expect listing(addresses) == [l0_line, "{a} preferred 72001/1"]
  addresses.elapse(1)
  expect listing(addresses) == [l0_line, "{a} deprecated 72000/0"]
  addresses.elapse(72000)
  expect listing(addresses) == [l0_line]
  expect addresses.report_passed(address_for(p, 0)) fails NotHeld { .. }
}

test "a refresh can't cut a valid lifetime below two hours, or what's left" {
  var addresses = new_table()
  _ = addresses.receive(m)
  addresses.report_passed(address_for(p, 0))
  expect addresses.receive(message([option(p, 0, 0)])) == [:refreshed]
  expect listing(addresses) == [l0_line, "{a} deprecated 7200/0"]
  addresses.elapse(200)
  _ = addresses.receive(message([option(p, 60, 30)]))
  expect listing(addresses) == [l0_line, "{a} preferred 7000/30"]
  _ = addresses.receive(message([option(p, 7100, 30)]))
  expect listing(addresses) == [l0_line, "{a} preferred 7100/30"]
}

test "the prefixes that outlast another keep their order" {
  var addresses = new_table()
  _ = addresses.receive(message([
    option(p, 1, 1),
    option("fd02::/64", forever),
    option("fd01::/64", forever),
  ]))
  addresses.elapse(each(u64(1), 1 << 32, u64.max_value()))
  _ = addresses.receive(m)
  expect addresses.entries().map(entry => "{entry.prefix}")
    == [link_local, "fd02::/64", "fd01::/64", p]
}

test "a restart restores only a counter that passed" {
  var addresses = new_table()
  _ = addresses.receive(m)
  _ = addresses.report_duplicate(address_for(p, 0))
  var early = restored(addresses.save())
  _ = early.receive(m)
  expect listing(early) == [l0_line, "{a} tentative 86400/14400"]

  addresses.report_passed(address_for(p, 1))
  var late = restored(addresses.save())
  expect listing(late) == [l0_line]
  _ = late.receive(m)
  expect listing(late) == [l0_line, "{b} tentative 86400/14400"]
}

test "old saved bytes open, and send a prefix back to the counter that it had then" {
  var addresses = table_with_b()
  backup = addresses.save()
  _ = addresses.report_duplicate(address_for(p, 1))
  addresses.report_passed(address_for(p, 2))

  addresses = restored(backup)
  _ = addresses.receive(m)
  expect listing(addresses) == [l0_line, "{b} tentative 86400/14400"]
}

test "a counter outlasts later collisions, its prefix, and restarts that never see the prefix" {
  var addresses = table_with_b()
  for counter in 1..each(1, 2, 256) { _ = addresses.report_duplicate(address_for(p, counter)) }
  addresses.elapse(86400)
  for _ in 0..each(0, 1, 2) { addresses = restored(addresses.save()) }
  expect addresses.receive(m) == [:added]
  expect listing(addresses) == [l0_line, "{b} tentative 86400/14400"]
}

test "the link-local address keeps its counter too, up to the last" {
  var addresses = new_table()
  last = each(1, 255)
  for counter in 0..last {
    _ = addresses.report_duplicate(address_for(link_local, counter))
  }

  addresses.report_passed(address_for(link_local, last))
  expect listing(restored(addresses.save()))
    == ["{address_for(link_local, last)} tentative forever/forever"]
}

test "the saved bytes don't grow for prefixes that never collided" {
  var addresses = table_with_b()
  before = addresses.save()
  for n in 1..100 {
    _ = addresses.receive(message([option("fd00:{n}::/64", 1, 1)]))
    addresses.report_passed(address_for("fd00:{n}::/64", 0))
    addresses.elapse(1)
  }

  expect addresses.save() == before
}

test "bytes that were saved under other inputs are refused" {
  saved = each(new_table(), table_with_b()).save()
  other = each(
    (key, interface, "cafe"),
    (key, "eth0", network),
    ("sixteen byte kez", interface, network),
    (key, "wlan", "0home"),
    (key, network, interface),
  )
  expect AddressTable.restore(Secret.from_bytes(other.0), other.1, other.2, saved) fails BadSave {}
}

test "damaged bytes are refused" {
  saved = table_with_b().save()
  for size in 0..saved.size { expect restored(saved[..size]) fails BadSave {} }
  expect restored(concat([saved, [0]])) fails BadSave {}
  for at in 0..8 * saved.size {
    var flipped = copy saved
    flipped[at / 8] ^= u8(1 << (at % 8))
    expect restored(flipped) fails BadSave {}
  }

  expect "{BadSave {}}"
    == "those bytes are damaged, or were saved under another secret, interface or network"
}

// Hosts have these bytes on their disks, so every later version has to open them.
test "the saved bytes are fixed" {
  expect table_with_b().save() == saved_with_b

  var addresses = restored(saved_with_b)
  _ = addresses.receive(m)
  expect listing(addresses) == [l0_line, "{b} tentative 86400/14400"]
}

test "a limit cuts just the lifetimes that are longer" {
  var addresses = table_with_limit(36000)
  expect addresses.receive(m) == [:added]
  expect listing(addresses) == [l0_line, "{a} tentative 36000/14400"]
  expect addresses.receive(message([option(p, forever, forever)])) == [:refreshed]
  expect listing(addresses) == [l0_line, "{a} tentative 36000/36000"]
  expect addresses.receive(message([option(p, 9000, 600)])) == [:refreshed]
  expect listing(addresses) == [l0_line, "{a} tentative 9000/600"]
}

test "a limit under two hours holds for a prefix that was added under it" {
  var addresses = table_with_limit(3600)
  expect addresses.receive(m) == [:added]
  expect listing(addresses) == [l0_line, "{a} tentative 3600/3600"]
  addresses.report_passed(address_for(p, 0))
  addresses.elapse(1000)
  expect listing(addresses) == [l0_line, "{a} preferred 2600/2600"]
  expect addresses.receive(m) == [:refreshed]
  expect listing(addresses) == [l0_line, "{a} preferred 3600/3600"]
  addresses.elapse(3600)
  expect listing(addresses) == [l0_line]
}

test "setting or lifting a limit only shows when a prefix is next advertised" {
  var addresses = new_table()
  _ = addresses.receive(message([option(p, forever, forever)]))
  addresses.report_passed(address_for(p, 0))
  addresses.set_limit(10000)
  addresses.elapse(20000)
  expect listing(addresses) == [l0_line, "{a} preferred forever/forever"]
  expect addresses.receive(m) == [:refreshed]
  expect listing(addresses) == [l0_line, "{a} preferred 10000/10000"]
  addresses.lift_limit()
  expect listing(addresses) == [l0_line, "{a} preferred 10000/10000"]
  _ = addresses.receive(m)
  expect listing(addresses) == [l0_line, "{a} preferred 86400/14400"]
}

test "an option is judged by its lifetimes as advertised, and a refused limit keeps the old one" {
  var addresses = table_with_limit(10000)
  expect addresses.receive(message([option(p, 20000, 30000)]))
    == [:ignored(:preferred_exceeds_valid)]
  bad = each(0, -1, 4294967295, 4294967296, 4294967297, Int.min_value(), Int.max_value())
  expect addresses.set_limit(bad) fails BadLimit { .. }
  expect addresses.receive(m) == [:added]
  expect listing(addresses) == [l0_line, "{a} tentative 10000/10000"]
}

test "a limit can be from 1 to 4294967294 seconds" {
  var addresses = table_with_limit(10000)
  limit = each(1, 4294967294)
  addresses.set_limit(limit)
  expect addresses.receive(message([option(p, forever, forever)])) == [:added]
  expect listing(addresses) == [l0_line, "{a} tentative {limit}/{limit}"]
  expect "{BadLimit { seconds: 0 }}" == "a limit is from 1 to 4294967294 seconds, and not 0"
}

test "everlasting prefixes only fill the table until the limit has passed" {
  var addresses = table_with_limit(86400)
  expect addresses.receive(fifteen_prefixes(forever, forever)) == List.filled(15, Outcome.added)
  addresses.elapse(86399)
  expect addresses.receive(m) == [:ignored(:table_full)]
  addresses.elapse(1)
  expect listing(addresses) == [l0_line]
  expect addresses.receive(m) == [:added]
  expect listing(addresses) == [l0_line, "{a} tentative 86400/14400"]
}

test "a limit isn't saved" {
  var addresses = table_with_limit(10000)
  _ = addresses.receive(m)
  _ = addresses.report_duplicate(address_for(p, 0))
  expect listing(addresses) == [l0_line, "{b} tentative 10000/10000"]
  addresses.report_passed(address_for(p, 1))
  expect addresses.save() == table_with_b().save()

  var later = restored(addresses.save())
  expect later.receive(m) == [:added]
  expect listing(later) == [l0_line, "{b} tentative 86400/14400"]
}

test "a short limit doesn't let an advertisement take away two hours, or renew them" {
  var addresses = new_table()
  _ = addresses.receive(message([option(p, each(forever, 86400, 7200), 600)]))
  addresses.set_limit(3600)
  expect addresses.receive(m) == [:refreshed]
  expect listing(addresses) == [l0_line, "{a} tentative 7200/3600"]
  addresses.elapse(1000)
  _ = addresses.receive(m)
  expect listing(addresses) == [l0_line, "{a} tentative 6200/3600"]
  addresses.elapse(3000)
  _ = addresses.receive(m)
  expect listing(addresses) == [l0_line, "{a} tentative 3600/3600"]
}

// The rest show what README.md says that a hostile neighbor can do, and what a host can do in turn.

test "a forged advertisement takes an address in two hours, unless its router advertises again" {
  var addresses = table_with_b()
  if each(false, true) { addresses.set_limit(each(60, 36000)) }
  _ = addresses.receive(message([option(p, 0, 0)]))
  expect listing(addresses) == [l0_line, "{b} deprecated 7200/0"]
  addresses.elapse(7199)

  var unheard = copy addresses
  unheard.elapse(1)
  expect listing(unheard) == [l0_line]

  expect addresses.receive(m) == [:refreshed]
  addresses.elapse(1)
  expect addresses.entries()[1].state == :preferred
}

test "repeating one message before the limit runs out keeps the table full" {
  var addresses = table_with_limit(36000)
  flood = fifteen_prefixes(forever, forever)
  expect addresses.receive(flood) == List.filled(15, Outcome.added)
  addresses.elapse(35999)
  expect addresses.receive(flood) == List.filled(15, Outcome.refreshed)
  addresses.elapse(35999)
  expect addresses.receive(m) == [:ignored(:table_full)]

  // Opening the table again makes room at once, and a prefix that gets in first keeps its place.
  var reopened = restored(addresses.save())
  expect reopened.receive(m) == [:added]
  _ = reopened.receive(flood)
  expect reopened.receive(m) == [:refreshed]

  addresses.elapse(1)
  expect addresses.receive(m) == [:added]
  expect listing(addresses) == [l0_line, "{a} tentative 36000/14400"]
}

test "a failed prefix stays failed while it's advertised, until the table is opened again" {
  var addresses = table_with_b()
  addresses.set_limit(36000)
  for counter in 1..256 { _ = addresses.report_duplicate(address_for(p, counter)) }
  for _ in 0..365 * 24 {
    addresses.elapse(3600)
    expect addresses.receive(m) == [:refreshed]
  }

  expect listing(addresses) == [l0_line, "{p} failed 36000/14400"]

  addresses = restored(addresses.save())
  _ = addresses.receive(m)
  expect listing(addresses) == [l0_line, "{b} tentative 86400/14400"]
}

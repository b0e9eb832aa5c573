// The counters that the table remembers, and the bytes that carry them over a restart.

import stableiid { AddressTable, BadSave, Secret }
import ./fixtures {
  a, address_for, b, from_hex, interface, key, l0_line, l1, link_local, listing, m, network,
  new_table, p, restored, saved_with_b, table_with_b,
}
import ./messages { message, option }

test "a restart restores only a counter that passed" {
  var addresses = new_table()
  _ = addresses.receive(m)
  _ = addresses.report_duplicate(address_for(p, 0))
  var early = restored(addresses.save())
  _ = early.receive(m)
  expect listing(early) == [l0_line, "{a} tentative 86400/14400"]

  addresses.report_passed(address_for(p, 1))
  var late = restored(addresses.save())
  expect listing(late) == [l0_line]
  _ = late.receive(m)
  expect listing(late) == [l0_line, "{b} tentative 86400/14400"]
}

test "old saved bytes open, and send a prefix back to the counter that it had then" {
  var addresses = table_with_b()
  backup = addresses.save()
  _ = addresses.report_duplicate(address_for(p, 1))
  addresses.report_passed(address_for(p, 2))

  addresses = restored(backup)
  _ = addresses.receive(m)
  expect listing(addresses) == [l0_line, "{b} tentative 86400/14400"]
}

test "a counter outlasts later collisions, its prefix, and restarts that never see the prefix" {
  var addresses = table_with_b()
  for counter in 1..each(1, 2, 256) { _ = addresses.report_duplicate(address_for(p, counter)) }
  addresses.elapse(86400)
  for _ in 0..each(0, 1, 2) { addresses = restored(addresses.save()) }
  expect addresses.receive(m) == [:added]
  expect listing(addresses) == [l0_line, "{b} tentative 86400/14400"]
}

test "the link-local address keeps its counter too, up to the last" {
  var addresses = new_table()
  last = each(1, 255)
  for counter in 0..last {
    _ = addresses.report_duplicate(address_for(link_local, counter))
  }

  addresses.report_passed(address_for(link_local, last))
  expect listing(restored(addresses.save()))
    == ["{address_for(link_local, last)} tentative forever/forever"]
}

test "the saved bytes don't grow for prefixes that never collided" {
  var addresses = table_with_b()
  before = addresses.save()
  for n in 1..100 {
    _ = addresses.receive(message([option("fd00:{n}::/64", 1, 1)]))
    addresses.report_passed(address_for("fd00:{n}::/64", 0))
    addresses.elapse(1)
  }

  expect addresses.save() == before
}

test "bytes that were saved under other inputs are refused" {
  saved = each(new_table(), table_with_b()).save()
  other = each(
    (key, interface, "cafe"),
    (key, "eth0", network),
    ("sixteen byte kez", interface, network),
    (key, "wlan", "0home"),
    (key, network, interface),
  )
  expect AddressTable.restore(Secret.from_bytes(other.0), other.1, other.2, saved) fails BadSave {}
}

test "damaged bytes are refused" {
  saved = table_with_b().save()
  for size in 0..saved.size { expect restored(saved[..size]) fails BadSave {} }
  expect restored(concat([saved, [0]])) fails BadSave {}
  for at in 0..8 * saved.size {
    var flipped = copy saved
    flipped[at / 8] ^= u8(1 << (at % 8))
    expect restored(flipped) fails BadSave {}
  }

  expect "{BadSave {}}"
    == "those bytes are damaged, or were saved under another secret, interface or network"
}

// Hosts have these bytes on their disks, so every later version has to open them.
test "the saved bytes are fixed" {
  expect table_with_b().save() == saved_with_b

  var addresses = restored(saved_with_b)
  _ = addresses.receive(m)
  expect listing(addresses) == [l0_line, "{b} tentative 86400/14400"]
}

test "the saved bytes of two prefixes are fixed, and passing again doesn't reorder them" {
  var addresses = new_table()
  advertisement = message([option(p)])
  _ = addresses.receive(advertisement)
  for prefix in [p, link_local] {
    _ = addresses.report_duplicate(address_for(prefix, 0))
    addresses.report_passed(address_for(prefix, 1))
  }

  saved = from_hex("81a6ba641f02000100b80d0120011f00000000000080fe01" + "58819a7f3f1c6b5b")
  expect addresses.save() == saved

  addresses = restored(saved)
  l1_line = "{l1} tentative forever/forever"
  expect listing(addresses) == [l1_line]
  expect addresses.receive(advertisement) == [:added]
  expect listing(addresses) == [l1_line, "{b} tentative 86400/14400"]
  for prefix in [link_local, p] { addresses.report_passed(address_for(prefix, 1)) }
  expect addresses.save() == saved
}

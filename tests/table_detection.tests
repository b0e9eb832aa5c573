// What the table does with the results of duplicate address detection.

import stableiid { NotHeld, Outcome }
import ./fixtures { a, address_for, b, l0_line, link_local, listing, m, new_table, p, restored }
import ./messages { fifteen_prefixes, message, option }

test "a duplicate is replaced by the next counter's address, once" {
  var addresses = new_table()
  _ = addresses.receive(m)
  if each(false, true) { addresses.report_passed(address_for(p, 0)) }
  expect addresses.report_duplicate(address_for(p, 0)) == :next(address_for(p, 1))
  expect listing(addresses) == [l0_line, "{b} tentative 86400/14400"]

  expect addresses.report_duplicate(address_for(p, 0)) fails NotHeld { .. }
  expect addresses.report_passed(address_for(p, 0)) fails NotHeld { .. }
  expect addresses.report_passed(address_for("fd00::/64", 0)) fails NotHeld { .. }
  expect listing(addresses) == [l0_line, "{b} tentative 86400/14400"]
  expect "{NotHeld { address: address_for(p, 0) }}" == "the table doesn't hold {a}"
}

test "an address that passed is preferred just while it has a preferred lifetime" {
  var addresses = new_table()
  _ = addresses.receive(message([option(p, 600, 0)]))
  expect listing(addresses) == [l0_line, "{a} tentative 600/0"]
  addresses.report_passed(address_for(p, 0))
  expect listing(addresses) == [l0_line, "{a} deprecated 600/0"]
  _ = addresses.receive(m)
  addresses.report_passed(address_for(p, 0))
  expect listing(addresses) == [l0_line, "{a} preferred 86400/14400"]
}

test "a prefix fails when its attempts run out, and stays failed until it leaves" {
  var addresses = new_table()
  _ = addresses.receive(m)
  for counter in 0..255 {
    expect addresses.report_duplicate(address_for(p, counter)) == :next(address_for(p, counter + 1))
  }

  expect addresses.report_duplicate(address_for(p, 255)) == :exhausted
  expect addresses.report_passed(address_for(p, 255)) fails NotHeld { .. }
  expect addresses.receive(m) == [:refreshed]
  expect listing(addresses) == [l0_line, "{p} failed 86400/14400"]

  addresses.elapse(86400)
  expect listing(addresses) == [l0_line]
  expect addresses.receive(m) == [:added]
  expect listing(addresses) == [l0_line, "{a} tentative 86400/14400"]
}

test "a failed link-local prefix stays failed until the table is opened again" {
  var addresses = new_table()
  for counter in 0..255 {
    _ = addresses.report_duplicate(address_for(link_local, counter))
  }

  expect addresses.report_duplicate(address_for(link_local, 255)) == :exhausted

  failed_line = "{link_local} failed forever/forever"
  expect listing(addresses) == [failed_line]
  addresses.elapse(4294967296)
  expect listing(addresses) == [failed_line]
  expect addresses.receive(message([option(p)])) == [:added]
  expect listing(addresses) == [failed_line, "{a} tentative 86400/14400"]
  expect listing(restored(addresses.save())) == [l0_line]
}

test "a failed prefix takes one of the 16 places" {
  var addresses = new_table()
  _ = addresses.receive(message([option(p)]))
  for counter in 0..256 { _ = addresses.report_duplicate(address_for(p, counter)) }
  expect addresses.receive(fifteen_prefixes())
    == List.filled(14, Outcome.added) + [:ignored(:table_full)]
}

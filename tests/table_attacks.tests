// What README.md says that a hostile neighbor can do to the table, and what a host can do in turn.

import stableiid { Outcome }
import ./fixtures {
  a, address_for, b, l0_line, listing, m, new_table, p, restored, table_with_b, table_with_limit, z,
}
import ./messages { fifteen_prefixes, forever, message, option }

test "a forged advertisement takes an address in two hours, unless its router advertises again" {
  var addresses = table_with_b()
  if each(false, true) { addresses.set_limit(each(60, 36000)) }
  _ = addresses.receive(message([option(p, 0, 0)]))
  expect listing(addresses) == [l0_line, "{b} deprecated 7200/0"]
  addresses.elapse(7199)

  var unheard = copy addresses
  unheard.elapse(1)
  expect listing(unheard) == [l0_line]

  expect addresses.receive(m) == [:refreshed]
  addresses.elapse(1)
  expect addresses.entries()[1].state == :preferred
}

test "repeating one message before the limit runs out keeps the table full" {
  var addresses = table_with_limit(36000)
  flood = fifteen_prefixes(forever, forever)
  expect addresses.receive(flood) == List.filled(15, Outcome.added)
  addresses.elapse(35999)
  expect addresses.receive(flood) == List.filled(15, Outcome.refreshed)
  addresses.elapse(35999)
  expect addresses.receive(m) == [:ignored(:table_full)]

  // Opening the table again makes room at once, and a prefix that gets in first keeps its place.
  var reopened = restored(addresses.save())
  expect reopened.receive(m) == [:added]
  _ = reopened.receive(flood)
  expect reopened.receive(m) == [:refreshed]

  addresses.elapse(1)
  expect addresses.receive(m) == [:added]
  expect listing(addresses) == [l0_line, "{a} tentative 36000/14400"]
}

test "a failed prefix stays failed while it's advertised, until the table is opened again" {
  var addresses = table_with_b()
  addresses.set_limit(36000)
  for counter in 1..256 { _ = addresses.report_duplicate(address_for(p, counter)) }
  for _ in 0..365 * 24 {
    addresses.elapse(3600)
    expect addresses.receive(m) == [:refreshed]
  }

  expect listing(addresses) == [l0_line, "{p} failed 36000/14400"]

  addresses = restored(addresses.save())
  _ = addresses.receive(m)
  expect listing(addresses) == [l0_line, "{b} tentative 86400/14400"]
}

test "a prefix whose last address passed has a single attempt, even after a restart" {
  var addresses = new_table()
  advertisement = message([option(p)])
  _ = addresses.receive(advertisement)
  for counter in 0..255 { _ = addresses.report_duplicate(address_for(p, counter)) }
  addresses.report_passed(address_for(p, 255))

  addresses = restored(addresses.save())
  expect addresses.receive(advertisement) == [:added]
  expect listing(addresses) == [l0_line, "{z} tentative 86400/14400"]
  expect addresses.report_duplicate(address_for(p, 255)) == :exhausted

  addresses.elapse(86400)
  expect listing(addresses) == [l0_line]
  expect addresses.receive(advertisement) == [:added]
  expect listing(addresses) == [l0_line, "{z} tentative 86400/14400"]
}

// The limit that a host can put on the table's lifetimes.

import stableiid { BadLimit, Outcome }
import ./fixtures {
  a, address_for, b, l0_line, listing, m, new_table, p, restored, table_with_b, table_with_limit,
}
import ./messages { fifteen_prefixes, forever, message, option }

test "a limit cuts just the lifetimes that are longer" {
  var addresses = table_with_limit(36000)
  expect addresses.receive(m) == [:added]
  expect listing(addresses) == [l0_line, "{a} tentative 36000/14400"]
  expect addresses.receive(message([option(p, forever, forever)])) == [:refreshed]
  expect listing(addresses) == [l0_line, "{a} tentative 36000/36000"]
  expect addresses.receive(message([option(p, 9000, 600)])) == [:refreshed]
  expect listing(addresses) == [l0_line, "{a} tentative 9000/600"]
}

test "a limit under two hours holds for a prefix that was added under it" {
  var addresses = table_with_limit(3600)
  expect addresses.receive(m) == [:added]
  expect listing(addresses) == [l0_line, "{a} tentative 3600/3600"]
  addresses.report_passed(address_for(p, 0))
  addresses.elapse(1000)
  expect listing(addresses) == [l0_line, "{a} preferred 2600/2600"]
  expect addresses.receive(m) == [:refreshed]
  expect listing(addresses) == [l0_line, "{a} preferred 3600/3600"]
  addresses.elapse(3600)
  expect listing(addresses) == [l0_line]
}

test "setting or lifting a limit only shows when a prefix is next advertised" {
  var addresses = new_table()
  _ = addresses.receive(message([option(p, forever, forever)]))
  addresses.report_passed(address_for(p, 0))
  addresses.set_limit(10000)
  addresses.elapse(20000)
  expect listing(addresses) == [l0_line, "{a} preferred forever/forever"]
  expect addresses.receive(m) == [:refreshed]
  expect listing(addresses) == [l0_line, "{a} preferred 10000/10000"]
  addresses.lift_limit()
  expect listing(addresses) == [l0_line, "{a} preferred 10000/10000"]
  _ = addresses.receive(m)
  expect listing(addresses) == [l0_line, "{a} preferred 86400/14400"]
}

test "an option is judged by its lifetimes as advertised, and a refused limit keeps the old one" {
  var addresses = table_with_limit(10000)
  expect addresses.receive(message([option(p, 20000, 30000)]))
    == [:ignored(:preferred_exceeds_valid)]
  bad = each(0, -1, 4294967295, 4294967296, 4294967297, Int.min_value(), Int.max_value())
  expect addresses.set_limit(bad) fails BadLimit { .. }
  expect addresses.receive(m) == [:added]
  expect listing(addresses) == [l0_line, "{a} tentative 10000/10000"]
}

test "a limit can be from 1 to 4294967294 seconds" {
  var addresses = table_with_limit(10000)
  limit = each(1, 4294967294)
  addresses.set_limit(limit)
  expect addresses.receive(message([option(p, forever, forever)])) == [:added]
  expect listing(addresses) == [l0_line, "{a} tentative {limit}/{limit}"]
  expect "{BadLimit { seconds: 0 }}" == "a limit is from 1 to 4294967294 seconds, and not 0"
}

test "everlasting prefixes only fill the table until the limit has passed" {
  var addresses = table_with_limit(86400)
  expect addresses.receive(fifteen_prefixes(forever, forever)) == List.filled(15, Outcome.added)
  addresses.elapse(86399)
  expect addresses.receive(m) == [:ignored(:table_full)]
  addresses.elapse(1)
  expect listing(addresses) == [l0_line]
  expect addresses.receive(m) == [:added]
  expect listing(addresses) == [l0_line, "{a} tentative 86400/14400"]
}

test "a limit isn't saved" {
  var addresses = table_with_limit(10000)
  _ = addresses.receive(m)
  _ = addresses.report_duplicate(address_for(p, 0))
  expect listing(addresses) == [l0_line, "{b} tentative 10000/10000"]
  addresses.report_passed(address_for(p, 1))
  expect addresses.save() == table_with_b().save()

  var later = restored(addresses.save())
  expect later.receive(m) == [:added]
  expect listing(later) == [l0_line, "{b} tentative 86400/14400"]
}

test "a short limit doesn't let an advertisement take away two hours, or renew them" {
  var addresses = new_table()
  _ = addresses.receive(message([option(p, each(forever, 86400, 7200), 600)]))
  addresses.set_limit(3600)
  expect addresses.receive(m) == [:refreshed]
  expect listing(addresses) == [l0_line, "{a} tentative 7200/3600"]
  addresses.elapse(1000)
  _ = addresses.receive(m)
  expect listing(addresses) == [l0_line, "{a} tentative 6200/3600"]
  addresses.elapse(3000)
  _ = addresses.receive(m)
  expect listing(addresses) == [l0_line, "{a} tentative 3600/3600"]
}

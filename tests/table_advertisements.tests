// Which prefixes the table takes from advertisements, and how their lifetimes run out.

import stableiid { NotHeld, Outcome }
import ./fixtures { a, address_for, l0_line, link_local, listing, m, new_table, p }
import ./messages { forever, message, option }

test "a table starts with the link-local address, and an advertisement adds to it" {
  var addresses = new_table()
  expect listing(addresses) == [l0_line]
  expect addresses.receive(m) == [:added]
  expect listing(addresses) == [l0_line, "{a} tentative 86400/14400"]
  expect addresses.entries().map(entry => "{entry.prefix}") == [link_local, p]
}

test "each option is ignored for its first reason, or else taken" {
  var addresses = new_table()
  outcomes = addresses.receive(message([
    option(p, flags: 0x80),
    option("2001:db8:1::/56"),
    option("fe90::/64"),
    option("ff02::/64"),
    option(p, 600, 601),
    option(p, 0, 0),
    option("fd00::1/64", forever, forever),
  ]))

  expect outcomes == [
    :ignored(:not_autonomous),
    :ignored(:not_a_64),
    :ignored(:link_local_or_multicast),
    :ignored(:link_local_or_multicast),
    :ignored(:preferred_exceeds_valid),
    :ignored(:new_but_expired),
    :added,
  ]
  expect listing(addresses) == [l0_line, "fd00::578c:d9d6:d164:bf07 tentative forever/forever"]
}

test "only the first two bytes of the header matter, and a message needn't have options" {
  var addresses = new_table()
  expect addresses.receive(concat([[134, 0], [u8(0); 14], option(p)])) == [:added]
  expect listing(addresses) == [l0_line, "{a} tentative 86400/14400"]
  expect addresses.receive(concat([[134, 0], [u8(0xff); 14], option(p)])) == [:refreshed]
  expect addresses.receive(message([])).is_empty()
  expect listing(addresses) == [l0_line, "{a} tentative 86400/14400"]
}

test "a malformed message changes nothing, even if it begins well" {
  var addresses = new_table()
  expect addresses.receive(m[..m.size - 1]) fails :bad_option(24)
  expect addresses.receive(concat([m, [1, 0, 0, 0, 0, 0, 0, 0]])) fails :bad_option(56)
  expect listing(addresses) == [l0_line]
}

test "a table holds 16 prefixes, and still refreshes them when it's full" {
  var addresses = new_table()
  prefixes = List.filled_by(16, n => "2001:db8:0:{(n + 1).hex(1)}::/64")
  options = prefixes.map(prefix => option(prefix))
  expect addresses.receive(message(options + [options[0]]))
    == List.filled(15, Outcome.added) + [:ignored(:table_full), :refreshed]
  expect addresses.entries()[1..].map(entry => "{entry.prefix}") == prefixes[..15]
  expect addresses.receive(message([option(p, 0, 0)])) == [:ignored(:new_but_expired)]
}

test "an option sees what the earlier ones in its message did" {
  var addresses = new_table()
  expect addresses.receive(message([option(p), option("2001:db8:1:2::9/64", 0, 0)]))
    == [:added, :refreshed]
  expect listing(addresses) == [l0_line, "{a} tentative 7200/0"]
}

test "an address is preferred, then deprecated, and then gone" {
  var addresses = new_table()
  _ = addresses.receive(m)
  addresses.report_passed(address_for(p, 0))
  addresses.elapse(14399)
  expect listing(addresses) == [l0_line, "{a} preferred 72001/1"]
  addresses.elapse(1)
  expect listing(addresses) == [l0_line, "{a} deprecated 72000/0"]
  addresses.elapse(72000)
  expect listing(addresses) == [l0_line]
  expect addresses.report_passed(address_for(p, 0)) fails NotHeld { .. }
}

test "a refresh can't cut a valid lifetime below two hours, or what's left" {
  var addresses = new_table()
  _ = addresses.receive(m)
  addresses.report_passed(address_for(p, 0))
  expect addresses.receive(message([option(p, 0, 0)])) == [:refreshed]
  expect listing(addresses) == [l0_line, "{a} deprecated 7200/0"]
  addresses.elapse(200)
  _ = addresses.receive(message([option(p, 60, 30)]))
  expect listing(addresses) == [l0_line, "{a} preferred 7000/30"]
  _ = addresses.receive(message([option(p, 7100, 30)]))
  expect listing(addresses) == [l0_line, "{a} preferred 7100/30"]
}

test "the prefixes that outlast another keep their order" {
  var addresses = new_table()
  _ = addresses.receive(message([
    option(p, 1, 1),
    option("fd02::/64", forever),
    option("fd01::/64", forever),
  ]))
  addresses.elapse(each(u64(1), 1 << 32, u64.max_value()))
  _ = addresses.receive(m)
  expect addresses.entries().map(entry => "{entry.prefix}")
    == [link_local, "fd02::/64", "fd01::/64", p]
}

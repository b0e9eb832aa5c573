// Times the usual call, the calls that use every attempt, a very long name, and a table that a
// hostile neighbor has filled with counters.

import stableiid { AddressTable, Prefix, Secret }

fn measure(title: Str, advertised: Str, network: [u8], counter: u64, calls: u16) {
  require calls > 0

  prefix = Prefix.parse(advertised)
  var key = [u8(0); 16], checksum = u64(0), failures = 0
  start = Clock.monotonic()
  for call in 0..calls {
    key[..].store_le64(0, u64(call))
    address = stableiid.derive(Secret.from_bytes(key), prefix, "wlan0", network, counter) catch _ {
      failures += 1
      continue
    }

    checksum ^= address.bits.low
  }

  nanoseconds = (Clock.monotonic() - start).micros() * 1000 / calls
  Console.print("{title}: {nanoseconds} ns a call ({failures} failed, checksum {checksum.hex(16)})")
}

// Advertises a new prefix each second, and contests its first address.
fn measure_table(prefixes: u32) {
  host_secret = Secret.from_bytes("sixteen byte key")
  var addresses = AddressTable.new(host_secret, "wlan0", "home"), message = [u8(0); 48]
  message[0] = 134
  message[..].store_be64(16, 0x0304_4040_0000_0001)
  start = Clock.monotonic()
  for n in 0..prefixes {
    message[..].store_be64(32, (0xfd << 56) | u64(n))
    _ = addresses.receive(message)
    first = addresses.entries()[1].address else panic("a new prefix has an address")
    if addresses.report_duplicate(first) is :next(second) { addresses.report_passed(second) }
    addresses.elapse(1)
  }

  filled = Clock.monotonic()
  saved = addresses.save()
  is_same = AddressTable.restore(host_secret, "wlan0", "home", saved).save() == saved
  Console.print("{prefixes} contested prefixes: {filled - start}, and {saved.size} bytes saved")
  Console.print("saved, restored and saved again: {Clock.monotonic() - filled} (same: {is_same})")
}

fn main() {
  measure("a /64", "2001:db8::/64", "home", 0, 60_000)
  measure("a /64, third retry", "2001:db8::/64", "home", 3, 60_000)
  measure("a /48, last counter", "2001:db8::/48", "home", 255, 2000)
  measure("a /128, which has no identifiers", "2001:db8::/128", "home", 0, 2000)
  measure("a 16 MB name, last counter", "2001:db8::/48", List.filled(1 << 24, u8('x')), 255, 1)
  measure_table(1_000_000)
}

// Times the usual call, the calls that use every attempt, and a very long name.

import stableiid { Prefix, Secret }

fn measure(title: Str, advertised: Str, network: [u8], counter: u64, calls: u16) {
  require calls > 0

  prefix = Prefix.parse(advertised)
  var key = [u8(0); 16], checksum = u64(0), failures = 0
  start = Clock.monotonic()
  for call in 0..calls {
    key[..].store_le64(0, u64(call))
    address = stableiid.derive(Secret.from_bytes(key), prefix, "wlan0", network, counter) catch _ {
      failures += 1
      continue
    }

    checksum ^= address.bits.low
  }

  nanoseconds = (Clock.monotonic() - start).micros() * 1000 / calls
  Console.print("{title}: {nanoseconds} ns a call ({failures} failed, checksum {checksum.hex(16)})")
}

fn main() {
  measure("a /64", "2001:db8::/64", "home", 0, 60_000)
  measure("a /64, third retry", "2001:db8::/64", "home", 3, 60_000)
  measure("a /48, last counter", "2001:db8::/48", "home", 255, 2000)
  measure("a /128, which has no identifiers", "2001:db8::/128", "home", 0, 2000)
  measure("a 16 MB name, last counter", "2001:db8::/48", List.filled(1 << 24, u8('x')), 255, 1)
}

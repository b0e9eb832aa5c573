const key: [u8; 16] = [0, 1, 2, 3, 4, 5, 6, 7, 8, 9, 10, 11, 12, 13, 14, 15]

fn address_on(prefix: Str, network: Str, counter: u64) -> Address {
  derive(Secret.from_bytes(key), Prefix.parse(prefix), "wlan0", network, counter)
}

fn text_on(prefix: Str, network: Str, counter: u64) -> Text {
  "{address_on(prefix, network, counter)}"
}

// The expected addresses in this file were worked out with OpenSSL's SipHash.
test text_on {
  "2001:db8:1:2::/64", "home", 0   => "2001:db8:1:2:4719:6cac:6736:472b"
  "2001:db8:1:2::/64", "home", 1   => "2001:db8:1:2:feca:ca67:fe0a:23a9"
  "2001:db8:1:2::/64", "home", 2   => "2001:db8:1:2:4cd7:eaca:8469:473b"
  "2001:db8:1:2::/64", "home", 255 => "2001:db8:1:2:6d50:3b9:2d0d:ac42"
  "2001:db8:1:2::/64", "cafe", 0   => "2001:db8:1:2:295a:96e8:2e5f:b553"
  "2001:db8:1::/48", "home", 0     => "2001:db8:1:f52d:2c8d:d5c5:b61b:997a"
  "2001:db8::/96", "home", 0       => "2001:db8::663f:6776"
}

test "names are hashed whole, and byte for byte" {
  host_secret = Secret.from_bytes(key)
  link_local = Prefix.parse("fe80::/64")
  expect "{derive(host_secret, Prefix.parse("2001:db8:1:2::/64"), "WLAN0", " Café ", 0)}"
    == "2001:db8:1:2:3f64:55b8:5465:20e1"
  expect "{derive(host_secret, link_local, [0, 0xff], [0x80, 0], 0)}" == "fe80::4e46:b464:fab5:e609"
  expect "{derive(host_secret, link_local, "i".repeat(70_000), "n".repeat(70_001), 0)}"
    == "fe80::e36a:43d2:29e7:a89c"
}

test "a secret of all zeros and empty names are taken" {
  expect "{derive(Secret.from_bytes([u8(0); 16]), Prefix.parse("fe80::/64"), "", "", 0)}"
    == "fe80::e94e:8f88:34be:34c9"
}

test "an address gives its identifier and its bytes" {
  address = address_on("2001:db8:1:2::/64", "home", 0)
  expect address.identifier() == U128 { low: 0x4719_6cac_6736_472b }
  expect address.bytes()
    == [0x20, 1, 0x0d, 0xb8, 0, 1, 0, 2, 0x47, 0x19, 0x6c, 0xac, 0x67, 0x36, 0x47, 0x2b]
  expect address_on("2001:db8:1::/48", "home", 0).identifier()
    == U128 { high: 0xf52d, low: 0x2c8d_d5c5_b61b_997a }
}

// Half of a /120's identifiers are reserved, so it reaches what a /64 almost never does. Here the
// candidates end in 6f, 33, aa, 5e, da, 75, 9c, fe, e1, ae, db, e1, dd and 51.
test "reserved candidates are skipped" {
  for counter, last in [u64(0x6f), 0x33, 0x5e, 0x75, 0x51] {
    expect address_on("2001:db8::/120", "home", u64(counter)).identifier() == U128 { low: last }
  }
}

test "a small subnet runs out, and never repeats an address" {
  var given = Set<U128>()
  for counter in 0..82 {
    given.add(address_on("2001:db8::/120", "home", u64(counter)).bits)
  }

  expect given.size == 82
  expect address_on("2001:db8::/120", "home", 82) fails Exhausted {}
}

test "a counter past the last attempt fails" {
  counter = each(u64(256), 257, 1 << 32, u64.max_value())
  expect address_on("2001:db8:1:2::/64", "home", counter) fails Exhausted {}
  expect "{Exhausted {}}" == "no usable interface identifier is left after 256 attempts"
}

test "a subnet with only reserved identifiers fails" {
  expect address_on("2001:db8::/{each(121..=128)}", "home", 0) fails Exhausted {}
}

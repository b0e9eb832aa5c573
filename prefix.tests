test "a prefix is the same from text, from bytes and from a number" {
  prefix = Prefix.parse("2001:db8:1:2:8000::/65")
  bits = U128 { high: 0x2001_0db8_0001_0002, low: 1 << 63 }
  expect prefix.bits == bits and prefix.length == 65
  expect Prefix.new(bits, 65) == prefix
  expect Prefix.from_bytes([0x20, 1, 0x0d, 0xb8, 0, 1, 0, 2, 0x80, 0, 0, 0, 0, 0, 0, 0], 65)
    == prefix
  expect "{prefix}" == "2001:db8:1:2:8000::/65"
}

fn read_as(text: Str) -> (Text, Int) {
  prefix = Prefix.parse(text)
  (prefix.bits.hex(32), prefix.length)
}

// The claims on `parse` take std's word for what a text spells, so these are worked out by hand.
test read_as {
  "::/0"                                        => ("00000000000000000000000000000000", 0)
  "ffff::/1"                                    => ("80000000000000000000000000000000", 1)
  "2001:0DB8:0000:CD30:0000:0000:0000:0000/60"  => ("20010db80000cd300000000000000000", 60)
  "2001:db8:0:cd3f:123:4567:89ab:cdef/60"       => ("20010db80000cd300000000000000000", 60)
  "2001:db8::cd30/60"                           => ("20010db8000000000000000000000000", 60)
  "::ffff:192.0.2.255/120"                      => ("00000000000000000000ffffc0000200", 120)
  "ffff:ffff:ffff:ffff:ffff:ffff:ffff:ffff/127" => ("fffffffffffffffffffffffffffffffe", 127)
  "1:2:3:4:5:6:7:8/128"                         => ("00010002000300040005000600070008", 128)
}

test "a prefix with anything extra is refused" {
  expect Prefix.parse("fe80::/{each("064", "+64", "-1", " 64", "64\n", "64/64")}") fails :not_ipv6
  expect Prefix.parse(
    "{each(" fe80::", "[fe80::]", "fe80::%eth0", "fe80::1::")}/64"
  ) fails :not_ipv6
}

test "bits after the prefix are ignored" (bits: U128, length: Length) {
  expect Prefix.new(bits, length).bits == bits.shr(128 - length).shl(128 - length)
  expect Prefix.parse("2001:db8::1/64") == Prefix.parse("2001:db8::/64")
}

test "a prefix reads back from its text" (bits: U128, length: Length) {
  prefix = Prefix.new(bits, length)
  expect Prefix.parse("{prefix}") == prefix
}

test "what isn't an IPv6 prefix is refused" {
  text = each("", "/64", "2001:db8::", "2001:db8::/", "2001:db8::/129", "10.0.0.0/8", "wlan0/64")
  expect Prefix.parse(text) fails :not_ipv6
  expect Prefix.from_bytes(List.filled(each(0, 4, 15, 17), u8(1)), 8) fails :not_ipv6
  expect "{BadPrefix.not_ipv6}" == "that isn't an IPv6 prefix, such as 2001:db8::/64"
}

test "a length outside 0 to 128 is refused" {
  expect Prefix.new(u128.zero, -1) fails :bad_length(-1)
  expect Prefix.from_bytes([u8(0); 16], 129) fails :bad_length(129)
  expect "{BadPrefix.bad_length(129)}" == "a prefix has 0 to 128 bits, and not 129"
}

test "an address is the prefix and then the filler" {
  filler = U128 { high: 0x1111_2222_3333_4444, low: 0x5555_6666_7777_8888 }
  for (text, address) in [
    ("::/0", "11112222333344445555666677778888"),
    ("2001:db8:a::/48", "20010db8000a44445555666677778888"),
    ("2001:db8:a:b::/64", "20010db8000a000b5555666677778888"),
    ("2001:db8:a:b:8000::/65", "20010db8000a000bd555666677778888"),
    ("2001:db8::1/128", "20010db8000000000000000000000001"),
  ] {
    expect Prefix.parse(text).fill(filler).hex(32) == address
  }
}

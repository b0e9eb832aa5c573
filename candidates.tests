const key: [u8; 16] = [0, 1, 2, 3, 4, 5, 6, 7, 8, 9, 10, 11, 12, 13, 14, 15]

fn candidate_hex(prefix: Str, interface: Str, network: Str, attempt: u8) -> Text {
  link = Link { prefix: Prefix.parse(prefix), interface, network }
  candidate(Secret.from_bytes(key), link, attempt).hex(32)
}

// These come from OpenSSL's SipHash, given the message that candidates.stet describes. If one of
// them changes, so does the address of every host that upgrades.
test candidate_hex {
  "2001:db8:1:2::/64", "wlan0", "home", 0      => "20010db80001000247196cac6736472b"
  "2001:db8:1:2::/64", "wlan0", "home", 1      => "20010db800010002fecaca67fe0a23a9"
  "2001:db8:1:2::/64", "wlan0", "home", 255    => "20010db8000100026d5003b92d0dac42"
  "2001:db8:1:2::/64", "wlan0", "cafe", 0      => "20010db800010002295a96e82e5fb553"
  "fe80::/64", "", "", 0                       => "fe80000000000000dcde7fc74643427f"
  "2001:db8:1::/48", "wlan0", "home", 0        => "20010db80001f52d2c8dd5c5b61b997a"
  "2001:db8::/96", "wlan0", "home", 0          => "20010db80000000000000000663f6776"
  "::/0", "wlan0", "home", 0                   => "25345ccddb49e97600f44cbb88797bce"
  "2001:db8:1:2::/63", "wlan0", "home", 0      => "20010db80001000262a9a66b498e53b6"
  "2001:db8:1:2:8000::/65", "wlan0", "home", 0 => "20010db80001000280901d33033cc3e0"
  "ff02::/64", "wlan0", "home", 0              => "ff0200000000000042d64fa9a0f09151"
}

test "moving a letter from one name to the other changes the candidate" {
  expect candidate_hex("fe80::/64", "eth0", "lab", 0)
    != candidate_hex("fe80::/64", "eth", "0lab", 0)
}

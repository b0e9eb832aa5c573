fn reserves(low: u64, length: Length) -> Bool {
  is_reserved(U128 { high: 0x2001_0db8_0001_0002, low }, length)
}

// Both ends of each range, and the values just outside them.
test reserves {
  0, 64                     => true
  1, 64                     => false
  0x0200_5eff_fdff_ffff, 64 => false
  0x0200_5eff_fe00_0000, 64 => true
  0x0200_5eff_feff_ffff, 64 => true
  0x0200_5eff_ff00_0000, 64 => false
  0xfdff_ffff_ffff_ff7f, 64 => false
  0xfdff_ffff_ffff_ff80, 64 => true
  0xfdff_ffff_ffff_ffff, 64 => true
  0xfe00_0000_0000_0000, 64 => false
  0xffff_ffff_ffff_ff7f, 64 => false
  0xffff_ffff_ffff_ff80, 64 => true
  0xffff_ffff_ffff_ffff, 64 => true
}

test "under a short prefix, the last 64 bits are judged by themselves" {
  expect reserves(0, 48) and reserves(0xfdff_ffff_ffff_ff80, 48) and not reserves(1, 48)
}

test "the bits of a long prefix aren't taken for the identifier's" {
  expect reserves(0x1234_5678_0000_0000, 96) and reserves(0x1234_5678_ffff_ff80, 96)
  expect not reserves(0x1234_5678_ffff_ff7f, 96) and not reserves(0x0200_5eff_fe00_0001, 104)
}

test "a /120 has 127 usable identifiers, and a longer prefix has none" {
  for last in 0..256 {
    expect reserves(0xab00 + u64(last), 120) == (last == 0 or last >= 128)
    for length in 121..=128 { expect reserves(0xab00 + u64(last), length) }
  }
}

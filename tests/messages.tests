// Builds router advertisements for the tests.

import addr

pub const forever: u32 = 0xffff_ffff

// Returns a Prefix Information option. The bits after the prefix are sent as they're written.
pub fn option(
  prefix: Str,
  valid: u32 = 86400,
  preferred: u32 = 14400,
  flags: u8 = 0xc0,
) -> List<u8> {
  (address, length) = prefix.cut('/')
  bits = addr.parse(address) else panic("the tests give an address")
  size = length?.to_int() else panic("the tests give a length")
  concat([
    [3, 4, u8(size), flags],
    valid.be_bytes(),
    preferred.be_bytes(),
    [0, 0, 0, 0],
    bits.bytes(),
  ])
}

pub fn message(options: [List<u8>]) -> List<u8> {
  var bytes: List<u8> = [134, 0, 0, 0, 0x40, 0, 7, 8, 0, 0, 0, 0, 0, 0, 0, 0]
  for each_option in options { bytes.extend(each_option) }
  bytes
}

// Returns a message with fd00:0:0:1::/64 to fd00:0:0:f::/64, which just fill a new table.
pub fn fifteen_prefixes(valid: u32 = 86400, preferred: u32 = 14400) -> List<u8> {
  message(List.filled_by(15, n => option("fd00:0:0:{(n + 1).hex(1)}::/64", valid, preferred)))
}

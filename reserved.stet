// The interface identifiers that a host mustn't give itself (RFC 5453).

import u128 { U128 }
import ./prefix { Length, bit, identifier_mask }

// Whether an address in a subnet with this prefix length has a reserved identifier.
pub fn is_reserved(address: U128, length: Length) -> Bool {
  claim result == is_reserved_spec(address, length)

  // Under a prefix shorter than /64, the last 64 bits are still judged by themselves, since that's
  // the part that other hosts take for the identifier.
  highest = identifier_mask(length).low
  identifier = address.low & highest
  if identifier == 0 or (identifier | 0x7f) >= highest { return true }
  length <= 64
    and ((identifier | 0x7f) == 0xfdff_ffff_ffff_ffff or identifier >> 24 == 0x02_005e_fffe)
}

// The same rule, in the words of the RFCs.
pub spec fn is_reserved_spec(address: U128, length: Length) -> Bool {
  is_subnet_router_anycast(address, max(length, 64))
    or is_subnet_anycast(address, max(length, 64))
    or (length <= 64 and (is_eui64_subnet_anycast(address) or is_in_iana_ethernet_block(address)))
}

// RFC 4291, section 2.6.1: the identifier is all zeros.
pub spec fn is_subnet_router_anycast(address: U128, length: Int) -> Bool {
  every at in 0..128 {
    if at >= length { bit(address, at) == 0 }
  }
}

// RFC 2526, section 2: the identifier is all ones, up to a 7-bit anycast ID.
pub spec fn is_subnet_anycast(address: U128, length: Int) -> Bool {
  every at in 0..121 {
    if at >= length { bit(address, at) == 1 }
  }
}

// The same section's form for a 64-bit identifier, in which the universal/local bit is zero.
pub spec fn is_eui64_subnet_anycast(address: U128) -> Bool {
  0xfdff_ffff_ffff_ff80 <= address.low <= 0xfdff_ffff_ffff_ffff
}

// RFC 4291, appendix A. This includes the identifier of Proxy Mobile IPv6 (RFC 6543).
pub spec fn is_in_iana_ethernet_block(address: U128) -> Bool {
  0x0200_5eff_fe00_0000 <= address.low <= 0x0200_5eff_feff_ffff
}

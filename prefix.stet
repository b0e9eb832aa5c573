// An advertised IPv6 prefix, and how it divides an address into two parts.

import addr
import u128 { U128 }

pub type Length = Int where 0 <= it <= 128

// The first `length` bits of an address. The bits after those are zero.
pub type Prefix { pub readonly bits: U128, pub readonly length: Length }
  claim @bits.bit_and(identifier_mask(@length)) == u128.zero

pub Prefix is Equal

pub type BadPrefix = not_ipv6 | bad_length(Int)

pub BadPrefix is Shown {
  fn text(self) -> Text {
    match self {
      :not_ipv6 => "that isn't an IPv6 prefix, such as 2001:db8::/64"
      :bad_length(length) => "a prefix has 0 to 128 bits, and not {length}"
    }
  }
}

// Any bits after the first `length` are ignored, as RFC 4861 asks of a host that receives them.
pub fn Prefix.new(bits: U128, length: Int) -> Prefix fails BadPrefix {
  claim succeeds == (0 <= length <= 128)
  claim if succeeds { result.length == length and result.begins(bits) }

  checked = Length.of(length) else fail :bad_length(length)
  Prefix { bits: bits.bit_and(identifier_mask(checked).bit_not()), length: checked }
}

// Takes the two fields of a router's Prefix Information option. There must be 16 bytes, in network
// order.
pub fn Prefix.from_bytes(bytes: [u8], length: Int) -> Prefix fails BadPrefix {
  claim succeeds == (bytes.size == 16 and 0 <= length <= 128)
  claim if succeeds { result.length == length }
  claim if succeeds {
    every at in 0..128 {
      if at < length { bit(result.bits, at) == wire_bit(bytes, at) }
    }
  }

  if bytes.size != 16 { fail :not_ipv6 }
  proof words_are_in_wire_order(bytes)
  Prefix.new(U128 { high: bytes.load_be64(0), low: bytes.load_be64(8) }, length)
}

// Returns the /64 whose bits are these.
internal fn Prefix.of_64(high: u64) -> Prefix { Prefix { bits: U128 { high }, length: 64 } }

// Reads a prefix such as "2001:db8::/64".
pub fn Prefix.parse(text: Str) -> Prefix fails BadPrefix {
  claim succeeds == (written_prefix(text) is not none)
  claim if succeeds {
    written_prefix(text) is some((bits, length)) and result.length == length and result.begins(bits)
  }

  // addr would read a bare address as a /128, and so hide that the length was forgotten.
  if not text.has('/') { fail :not_ipv6 }
  network = addr.parse_net_masked(text) else fail :not_ipv6
  :v6(high, low) = network.first else fail :not_ipv6
  Prefix.new(U128 { high, low }, network.prefix_length)
}

pub Prefix is Shown {
  fn text(self) -> Text {
    claim written_prefix(result) is some((bits, length))
        and bits == @bits
        and length == @length by {
      addr.text_round_trip(:v6(@bits.high, @bits.low))
      number_reads_back(@length, 0)
    }

    "{addr.Addr.v6(@bits.high, @bits.low)}/{@length}"
  }
}

// Returns the address that starts with this prefix, and has the bits of `filler` after it.
internal fn Prefix.fill(self, filler: U128) -> U128 {
  claim @begins(result)
  claim every at in 0..128 {
    if at >= @length { bit(result, at) == bit(filler, at) }
  }

  @bits.bit_or(filler.bit_and(identifier_mask(@length)))
}

// Has ones in the bits that a prefix of this length leaves for the identifier.
internal fn identifier_mask(length: Length) -> U128 {
  claim every at in 0..128 { (bit(result, at) == 1) == (at >= length) }

  u128.max_value.shr(length)
}

// Whether an address has every bit of this prefix.
pub spec fn Prefix.begins(self, address: U128) -> Bool {
  every at in 0..128 {
    if at < @length { bit(address, at) == bit(@bits, at) }
  }
}

// The address and the length that a text spells, by std's grammar, if it's IPv6 and has both.
pub spec fn written_prefix(text: [u8]) -> (U128, Int)? {
  if text.has('/') and addr.parsed_cidr(text) is some((:v6(high, low), length)) {
    (U128 { high, low }, length)
  } else {
    none
  }
}

// One bit of an address, where bit 0 is the leftmost.
pub spec fn bit(address: U128, at: Int) -> u64 {
  require 0 <= at < 128

  if at < 64 { (address.high >> (63 - at)) & 1 } else { (address.low >> (127 - at)) & 1 }
}

// One bit of an address's 16 bytes, in the order that the bits are sent.
pub spec fn wire_bit(bytes: [u8], at: Int) -> u64 {
  require bytes.size == 16, 0 <= at < 128

  (u64(bytes[at / 8]) >> (7 - at % 8)) & 1
}

internal proof fn words_are_in_wire_order(bytes: [u8]) {
  require bytes.size == 16

  spec address = U128 { high: bytes.load_be64(0), low: bytes.load_be64(8) }

  claim every at in 0..128 { bit(address, at) == wire_bit(bytes, at) } by {
    byte_of_word(bytes, at / 64 * 8, at / 8 % 8)
  }
}

proof fn byte_of_word(bytes: [u8], start: Int, byte: Int) {
  require 0 <= start <= bytes.size - 8, 0 <= byte < 8

  claim bytes[start + byte] == (bytes.load_be64(start) >> (56 - 8 * byte)) & 0xff
}

// Reads the prefixes out of an ICMPv6 Router Advertisement (RFC 4861, sections 4.2 and 4.6.2).

import ./lifetime { Lifetime }
import ./prefix { Prefix }

const header_size = 16
const router_advertisement: u8 = 134
const prefix_information: u8 = 3
const prefix_information_size = 32
const autonomous_flag: u8 = 0x40

// `bad_option` holds the option's position in the message.
pub type BadAdvertisement = bad_header | bad_option(Int)

pub BadAdvertisement is Shown {
  fn text(self) -> Text {
    match self {
      :bad_header => "that doesn't begin with a router advertisement's header"
      :bad_option(at) => "the option at byte {at} has size zero, or runs past the end"
    }
  }
}

// Why a prefix was ignored. The first that applies is given, and the last two depend on the table.
pub type Reason =
  | wrong_size
  | not_autonomous
  | not_a_64
  | link_local_or_multicast
  | preferred_exceeds_valid
  | new_but_expired
  | table_full

internal data Offer { prefix: Prefix, valid: Lifetime, preferred: Lifetime }
  where prefix.length == 64 and not preferred.exceeds(valid)

internal fn Offer.cut_to(self, limit: Lifetime) -> Offer {
  Offer { ..self, valid: @valid.cut_to(limit), preferred: @preferred.cut_to(limit) }
}

internal type PrefixOption = usable(Offer) | unusable(Reason)

// Returns the message's Prefix Information options, in order.
internal fn prefix_options(message: [u8]) -> List<PrefixOption> fails BadAdvertisement {
  claim succeeds == is_well_formed(message)
  claim terminates

  if message.size < header_size or message[0] != router_advertisement or message[1] != 0 {
    fail :bad_header
  }

  var options = List<PrefixOption>(), at = header_size
  while at < message.size {
    // The options so far are whole, so the rest decide whether the message is.
    invariant at <= message.size and options_fit(message, at) == options_fit(message, 16)
    decreases message.size - at

    units = message.get(at + 1) else fail :bad_option(at)
    size = 8 * Int(units)
    if size == 0 or size > message.size - at { fail :bad_option(at) }
    if message[at] == prefix_information { options.push(read_option(message[at..at + size])) }
    at += size
  }

  options
}

fn read_option(option: [u8]) -> PrefixOption {
  if option.size != prefix_information_size { return :unusable(:wrong_size) }
  if (option[3] & autonomous_flag) == 0 { return :unusable(:not_autonomous) }
  if option[2] != 64 { return :unusable(:not_a_64) }

  high = option.load_be64(16)
  if high >> 54 == 0xfe80 >> 6 or high >> 56 == 0xff { return :unusable(:link_local_or_multicast) }

  valid = Lifetime.from_wire(option.load_be32(4))
  preferred = Lifetime.from_wire(option.load_be32(8))
  if preferred.exceeds(valid) { return :unusable(:preferred_exceeds_valid) }
  :usable(Offer { prefix: Prefix.of_64(high), valid, preferred })
}

internal spec fn is_well_formed(message: [u8]) -> Bool {
  message.size >= 16 and message[0] == 134 and message[1] == 0 and options_fit(message, 16)
}

// Whether the bytes from `at` on are whole options, none of which has size zero.
spec fn options_fit(message: [u8], at: Int) -> Bool {
  require at >= 0
  decreases message.size - at

  if at + 2 > message.size { return at == message.size }
  message[at + 1] > 0 and options_fit(message, at + 8 * Int(message[at + 1]))
}

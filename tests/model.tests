// Compares the package, as a user sees it, with a slow version that works on lists of bits.

import siphash
import stableiid { Exhausted, Prefix, Secret, derive }

data Request { key: [u8; 16], advertised: [u8; 16], interface: List<u8>, network: List<u8> }

fn bits_of(bytes: [u8]) -> Text { bytes.map(byte => u64(byte).to_radix(2, 8)).join("") }

fn model_candidate(request: Request, length: Int, attempt: Int) -> Text {
  prefix = bits_of(request.advertised)[..length]
  padded = prefix + "0".repeat(128 - length)
  prefix_bytes = List.filled_by(16, at => {
    u8(padded[8 * at..8 * at + 8].parse_digits(2) else panic("these are binary digits"))
  })

  var hashes = ""
  for half in [u8(1), 0] {
    message = concat([
      [half, u8(attempt), u8(length)],
      prefix_bytes,
      u64(request.interface.size).be_bytes(),
      request.interface,
      request.network,
    ])

    hashes.add(siphash.siphash(request.key, message).to_radix(2, 64))
  }

  prefix + hashes[length..]
}

fn model_is_reserved(address: Str, length: Int) -> Bool {
  identifier = address[max(length, 64)..]
  if not identifier.has('1') or not identifier[..max(identifier.size - 7, 0)].has('0') {
    return true
  }

  identifier.size == 64
    and (identifier.starts_with("1111110" + "1".repeat(50))
      or identifier.starts_with(bits_of([0x02, 0x00, 0x5e, 0xff, 0xfe])))
}

// Returns the address for each counter, in order.
fn model_addresses(request: Request, length: Int) -> List<Text> {
  var addresses = List<Text>()
  for attempt in 0..256 {
    address = model_candidate(request, length, attempt)
    if not model_is_reserved(address, length) { addresses.push_unique(address) }
  }

  addresses
}

fn real_address(request: Request, length: Int, counter: Int) -> Text {
  prefix = Prefix.from_bytes(request.advertised, length)
  host_secret = Secret.from_bytes(request.key)
  bits_of(derive(host_secret, prefix, request.interface, request.network, u64(counter)).bytes())
}

fn expect_agreement(request: Request, length: Int) {
  addresses = model_addresses(request, length)
  for counter, address in addresses {
    if counter < 4 or counter == addresses.size - 1 {
      expect real_address(request, length, counter) == address
    }
  }

  expect real_address(request, length, addresses.size) fails Exhausted {}
}

type AnyLength = Int where 0 <= it <= 128

test "it agrees with the model on any request" (request: Request, length: AnyLength) {
  set_time_limit(120s)
  expect_agreement(request, length)
}

test "it agrees with the model at every prefix length" {
  set_time_limit(120s)
  request = Request {
    key: [0x5a; 16],
    advertised: [0xa7; 16],
    interface: ['e', '0'],
    network: [0, 0xff],
  }

  for length in 0..=128 { expect_agreement(request, length) }
}

// Turns the host's secret and a request's inputs into candidate addresses, with SipHash-2-4.
//
// Each half of a candidate is the hash of this message, whose numbers are big-endian:
//
//   1 byte    which half: 0 for the address's last 64 bits, and 1 for its first
//   1 byte    the attempt, from 0
//   1 byte    the prefix's length
//   16 bytes  the prefix, padded with zeros
//   8 bytes   the size of the interface's name, so that "eth" + "0lab" differs from "eth0" + "lab"
//   the rest  the interface's name, and then the network's
//
// Any change to this gives every host a new address.

import u128 { U128 }
import ./prefix { Prefix }
import ./secret { Secret }

const header_size = 27
const low_half: u8 = 0
const high_half: u8 = 1

// What an address is derived from, apart from the secret and the counter.
internal data Link { prefix: Prefix, interface: [u8], network: [u8] }

// Returns the address that one attempt proposes, which may be reserved.
internal fn candidate(host_secret: Secret, link: Link, attempt: u8) -> U128 {
  claim result == candidate_spec(host_secret, link, attempt)

  // A prefix of 64 bits or more would cover all of the high half.
  high = if link.prefix.length < 64 { hash(host_secret, link, attempt, high_half) } else { 0 }
  link.prefix.fill(U128 { high, low: hash(host_secret, link, attempt, low_half) })
}

fn hash(host_secret: Secret, link: Link, attempt: u8, half: u8) -> u64 {
  claim result == hash_spec(host_secret, link, attempt, half)

  var message = List<u8>()
  message.reserve(header_size + link.interface.size + link.network.size)
  message.extend([half, attempt, u8(link.prefix.length)])
  message.put_be64(link.prefix.bits.high)
  message.put_be64(link.prefix.bits.low)
  message.put_be64(u64(link.interface.size))
  message.extend(link.interface)
  message.extend(link.network)
  host_secret.hash(message)
}

// The claims are written in terms of these definitions, which are never compiled.

// The prefix, followed by the two hashes' bits just as they came.
internal spec fn candidate_spec(host_secret: Secret, link: Link, attempt: u8) -> U128 {
  link.prefix.fill(U128 {
    high: hash_spec(host_secret, link, attempt, 1),
    low: hash_spec(host_secret, link, attempt, 0),
  })
}

spec fn hash_spec(host_secret: Secret, link: Link, attempt: u8, half: u8) -> u64 {
  host_secret.hash_spec(message_spec(link, attempt, half))
}

internal spec fn message_spec(link: Link, attempt: u8, half: u8) -> [u8] {
  [half, attempt, u8(link.prefix.length)]
    + big_endian_bytes(link.prefix.bits.high, 8)
    + big_endian_bytes(link.prefix.bits.low, 8)
    + big_endian_bytes(link.interface.size, 8)
    + link.interface
    + link.network
}

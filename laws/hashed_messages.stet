// The laws of the messages that are hashed: different inputs never make the same one.

import ../candidates { Link, message_spec }
import ../counters { tag_message_spec }

// Two networks never share a hash's input, however their names are chosen.
pub proof fn messages_are_unambiguous(a: Link, b: Link, attempts: (u8, u8), halves: (u8, u8)) {
  require message_spec(a, attempts.0, halves.0) == message_spec(b, attempts.1, halves.1)

  claim attempts.0 == attempts.1 and halves.0 == halves.1
  claim a.prefix == b.prefix and a.interface == b.interface and a.network == b.network
}

// An interface's name, and a network's.
pub data Names { interface: [u8], network: [u8] }

// Saved bytes never show the hash behind one of the host's addresses, on any network.
pub proof fn a_tag_is_no_candidate(saved_on: Names, body: [u8], link: Link, attempt: u8, half: u8) {
  require half <= 1

  claim tag_message_spec(saved_on.interface, saved_on.network, body)
    != message_spec(link, attempt, half)
}

// Two sets of names or counters never share a tag's input.
pub proof fn tags_are_unambiguous(a: Names, b: Names, a_body: [u8], b_body: [u8]) {
  require tag_message_spec(a.interface, a.network, a_body)
    == tag_message_spec(b.interface, b.network, b_body)

  claim a.interface == b.interface and a.network == b.network and a_body == b_body
}

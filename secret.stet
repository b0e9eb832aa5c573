// The host's 128-bit key, and the one hash that's keyed by it.

import siphash

// The field is private, so other code can't print the key or read it back.
pub type Secret { key: [u8; 16] }

// A secret of another size is refused, since padding would hide a damaged file, and cutting would
// hide that a key was saved as hex.
pub data BadSecret { size: Int }

pub BadSecret is Shown {
  fn text(self) -> Text { "a secret has 16 bytes, and not {@size}" }
}

// Takes 16 random bytes, which the host makes once, stores, and uses for nothing else.
pub fn Secret.from_bytes(bytes: [u8]) -> Secret fails BadSecret {
  claim succeeds == (bytes.size == 16)
  claim if succeeds { result.bytes() == bytes }

  if bytes.size != 16 { fail BadSecret { size: bytes.size } }
  var key = [u8(0); 16]
  key[..].copy_from(bytes)
  Secret { key }
}

// Returns a message's SipHash-2-4. A user mustn't be able to call this, since it would give away
// addresses and forge saved bytes. Each use begins its messages with a byte of its own: 0 and 1 in
// candidates.stet, and 2 in counters.stet.
internal fn Secret.hash(self, message: [u8]) -> u64 {
  claim result == @hash_spec(message)

  siphash.siphash(@key, message)
}

// The claims are written in terms of these definitions, which are never compiled.

spec fn Secret.bytes(self) -> [u8] { @key[..] }

internal spec fn Secret.hash_spec(self, message: [u8]) -> u64 {
  siphash.siphash_spec(@bytes(), message, 2, 4)
}

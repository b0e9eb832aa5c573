// Whose addresses a table keeps, and so whose saved bytes it opens.

import u128 { U128 }
import ./candidates { Link }
import ./prefix { Prefix }
import ./secret { Secret }
import ./stableiid { Address, Exhausted, derive, max_attempts, usable_among }

// The names are those that `derive` takes.
internal data Identity { host_secret: Secret, interface: List<u8>, network: List<u8> }

internal fn Identity.new(host_secret: Secret, interface: [u8], network: [u8]) -> Identity {
  claim result.host_secret == host_secret
  claim result.interface == interface and result.network == network

  Identity { host_secret, interface: copy interface, network: copy network }
}

internal fn Identity.derive(self, prefix: Prefix, counter: u64) -> Address fails Exhausted {
  derive(@host_secret, prefix, @interface, @network, counter)
}

// The address that `derive` gives for each counter, in order.
internal spec fn Identity.addresses(self, prefix: Prefix) -> [U128] {
  usable_among(
    @host_secret,
    Link { prefix, interface: @interface, network: @network },
    max_attempts,
  )
}

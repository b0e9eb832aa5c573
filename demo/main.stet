// Picks an address as a host would. The addresses after the network's name stand for other hosts,
// so that there's something to collide with.

import addr
import io
import stableiid { Address, Prefix, Secret }

const secret_size = 16

// RFC 7217 suggests giving up after three retries.
const max_retries: u64 = 3

// Reads the host's secret, and makes it first if this is the first run.
fn load_secret(file: Path) -> Secret {
  if not io.exists(file) {
    // If a run for another interface has made it since, that one is the host's secret.
    io.save_new_private(file, Random.bytes(secret_size)) catch io.Error { reason: :exists, .. } {}
  }

  // The run that made the file may still be saving it, or may have been stopped partway. Until its
  // name is on the disk, a power loss could take the secret away, and the address with it.
  io.sync_parent(file)
  Secret.from_bytes(io.read(file, max_bytes: secret_size))
}

// A real host would send a neighbor solicitation here, and wait for an answer.
fn is_duplicate(address: Address, neighbors: [addr.Addr]) -> Bool {
  neighbors.has(:v6(address.bits.high, address.bits.low))
}

fn main() -> u8 {
  args = Env.args()
  [file, advertised, interface, network, ..] = args else {
    Log.line("usage: demo SECRET_FILE PREFIX INTERFACE NETWORK [TAKEN_ADDRESS ...]")
    return 2
  }

  var neighbors = List<addr.Addr>()
  for taken in args[4..] {
    neighbor = addr.parse(taken) else {
      Log.line("{taken} isn't an address")
      return 2
    }

    neighbors.push(neighbor)
  }

  prefix = Prefix.parse(advertised)
  host_secret = load_secret("{file}")
  for counter in 0..=max_retries {
    address =
      stableiid.derive(host_secret, prefix, interface.exact_bytes(), network.exact_bytes(), counter)
    if not is_duplicate(address, neighbors) {
      Console.print("{address}")
      return 0
    }

    Log.line("{address} is taken")
  }

  Log.line("giving up after {max_retries} retries")
  1
}

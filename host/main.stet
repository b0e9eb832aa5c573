// An example host, which you can copy. README.md shows how to run it.
//
// It reads its secret from host.key and one advertisement from advertisement.bin, and prints its
// addresses. Its arguments stand for the addresses that its neighbors have. In your own project,
// import the package by the name that you added it under, such as net/stableiid.

import addr
import file_details
import io
import stableiid { AddressTable, Secret }

// Each interface and network needs its own files.
const counters_file = "wlan0-home.counters"
const lock_file = "wlan0-home.lock"

fn read_counters() -> List<u8>? {
  // Only a missing file means a first start. Carrying on after another error could move an address.
  io.read(counters_file) catch io.Error { reason: :missing, .. } { return none }
}

// Any neighbor can advertise prefixes, so a write for each one could wear out a device's flash.
fn store_counters(saved: [u8]) {
  if read_counters() is some(stored) and stored == saved { return }
  io.save_private(counters_file, saved)
}

// An earlier version, or a backup, may have left the file readable. Some disks can't change a mode.
fn make_private(file: Path) {
  if file_details.metadata(file, follow: true)?.mode is some(mode) and (mode & 0o077) != 0 {
    file_details.chmod(file, 0o600) catch e { Log.line("others may read the counters: {e}") }
  }
}

fn open_table(host_secret: Secret) -> AddressTable {
  saved =
    read_counters() else return AddressTable.new(host_secret, interface: "wlan0", network: "home")

  // Counters that don't change aren't stored again, so do for these what a store would. The copy
  // that stored them may have been killed before their name was on the disk.
  file = file_details.resolve_link(counters_file)  // A store follows a link too.
  io.sync_parent(file)
  make_private(file)
  AddressTable.restore(host_secret, interface: "wlan0", network: "home", saved: saved)
}

fn detect_duplicates(edit addresses: AddressTable, neighbors: [addr.Addr]) {
  loop {
    entry = addresses.entries().first_where(listed => listed.state == :tentative) else return
    address = entry.address else panic("only a failed prefix has no address")

    // A real host sends a neighbor solicitation here, and waits for an answer.
    if neighbors.has(:v6(address.bits.high, address.bits.low)) {
      if addresses.report_duplicate(address) is :exhausted { Log.line("{entry.prefix} failed") }
    } else {
      addresses.report_passed(address)
      store_counters(addresses.save())  // Do this before the address is used.
    }
  }
}

fn main() -> u8 {
  // An address has many spellings, so compare its bits and not its text.
  var neighbors = List<addr.Addr>()
  for taken in Env.args() {
    neighbors.push(addr.parse(taken) else return io.report(2, "{taken} isn't an address"))
  }

  // Wait for any other copy to end, or one could store its older counters over the other's. The
  // lock has a file of its own, since a store replaces the counters' file. A kill releases it.
  _lock = io.lock(lock_file)
  var addresses = open_table(Secret.from_bytes(io.read("host.key", max_bytes: 16)))

  // Drop a prefix at most ten hours after it was last advertised. The limit isn't saved, so set it
  // at every start, before the first advertisement.
  addresses.set_limit(36000)
  detect_duplicates(edit addresses, neighbors)

  // For each advertisement, check its checksum, hop limit and sender, and then pass it in.
  message = io.read("advertisement.bin", max_bytes: 65535)
  _ = addresses.receive(message) catch e { Log.line("dropped an advertisement: {e}") }
  detect_duplicates(edit addresses, neighbors)

  // Tell the table what time has passed before each other call. Here a minute has.
  addresses.elapse(60)
  for entry in addresses.entries() {
    if entry.address is some(address) {
      Console.print("{address} {entry.state.name} {entry.valid}/{entry.preferred}")
    }
  }

  0
}

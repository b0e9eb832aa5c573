// The host that the tests of the table and of the example host share, and its addresses.

import codec
import stableiid { Address, AddressTable, Prefix, Secret, derive }

pub const key = "sixteen byte key"
pub const interface = "wlan0"
pub const network = "home"

// The link-local prefix, and its addresses for counters 0 and 1.
pub const link_local = "fe80::/64"
pub const l0 = "fe80::de91:fc22:895a:ed27"
pub const l1 = "fe80::6c80:9c3b:6a8f:8a35"

// The prefix that the router advertises, and its addresses for counters 0, 1, 2 and 255.
pub const p = "2001:db8:1:2::/64"
pub const a = "2001:db8:1:2:85cc:22a3:2f1b:43f9"
pub const b = "2001:db8:1:2:a07f:3eb6:c17e:f7f1"
pub const c = "2001:db8:1:2:b8d:a0d2:63e9:9d7f"
pub const z = "2001:db8:1:2:ec41:d190:772f:6bf9"

// An advertisement with an MTU option, and then P with the lifetimes 86400 and 14400.
pub const m: List<u8> = from_hex(
  "86000000400007080000000000000000"
    + "05010000000005dc"
    + "030440c0000151800000384000000000"
    + "20010db8000100020000000000000000"
)

// What's saved once A was a duplicate and B passed. These bytes were worked out from the
// description of Stet's binary format, with OpenSSL's SipHash.
pub const saved_with_b: List<u8> = from_hex("81a6ba621f02000100b80d012001" + "69911e5227c08b9e")

// The first line of a new table's listing.
pub const l0_line = "{l0} tentative forever/forever"

pub fn from_hex(digits: Str) -> List<u8> { codec.from_hex(digits) else panic("it's hex") }

pub fn address_for(prefix: Str, counter: Int) -> Address {
  derive(Secret.from_bytes(key), Prefix.parse(prefix), interface, network, u64(counter))
}

pub fn new_table() -> AddressTable { AddressTable.new(Secret.from_bytes(key), interface, network) }

pub fn restored(saved: [u8]) -> AddressTable {
  AddressTable.restore(Secret.from_bytes(key), interface, network, saved)
}

pub fn table_with_limit(seconds: Int) -> AddressTable {
  var addresses = new_table()
  addresses.set_limit(seconds)
  addresses
}

// Returns a table in which A was a duplicate, and B passed.
pub fn table_with_b() -> AddressTable {
  var addresses = new_table()
  _ = addresses.receive(m)
  _ = addresses.report_duplicate(address_for(p, 0))
  addresses.report_passed(address_for(p, 1))
  addresses
}

// Returns a line for each entry. A failed one has its prefix in place of an address.
pub fn listing(addresses: AddressTable) -> List<Text> {
  addresses.entries().map(entry => {
    name = if entry.address is some(address) { "{address}" } else { "{entry.prefix}" }
    "{name} {entry.state.name} {entry.valid}/{entry.preferred}"
  })
}

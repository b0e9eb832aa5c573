# stableiid
This Stet package gives a host stable, opaque IPv6 addresses, by the method of RFC 7217. The host's interface identifier stays the same on one network, changes between networks, and doesn't reveal its hardware address. The package uses no files, clock or network, and needs no grants.

Add it to your project with `stet add path/to/this/folder net/stableiid`. To try either example below, save it as src/main.stet, and run `stet run src/main.stet`.

## Deriving an address
```stet
import net/stableiid { Prefix, Secret }

fn main() {
  // A real host makes 16 random bytes once, and stores them privately, as demo/main.stet does.
  host_secret = Secret.from_bytes("sixteen byte key")
  prefix = Prefix.parse("2001:db8:1:2::/64")
  address = stableiid.derive(host_secret, prefix, interface: "wlan0", network: "home", counter: 0)
  Console.print("{address}")
}
```
```text
2001:db8:1:2:85cc:22a3:2f1b:43f9
```
If duplicate address detection fails, call `derive` again with the next counter. Store the counter that worked, if the address should stay put after the other host has left.

## Keeping a table of addresses
An `AddressTable` does that for all of a host's addresses on one network. It reads router advertisements, counts the lifetimes down, and remembers which counters worked.

```stet
import codec
import net/stableiid { AddressTable, Secret }

// A router advertises 2001:db8:1:2::/64, valid for 86400 seconds and preferred for 14400.
const advertisement = "86000000400007080000000000000000"
  + "030440c0000151800000384000000000"
  + "20010db8000100020000000000000000"

fn main() {
  host_secret = Secret.from_bytes("sixteen byte key")
  var addresses = AddressTable.new(host_secret, interface: "wlan0", network: "home")
  _ = addresses.receive(codec.from_hex(advertisement) else panic("it's hex"))

  // A real host runs duplicate address detection first, and then stores `addresses.save()`.
  for address in addresses.entries().filter_map(entry => entry.address) {
    addresses.report_passed(address)
  }

  addresses.elapse(60)
  for entry in addresses.entries() {
    if entry.address is some(address) {
      Console.print("{address} {entry.state.name} {entry.valid}/{entry.preferred}")
    }
  }
}
```
```text
fe80::de91:fc22:895a:ed27 preferred forever/forever
2001:db8:1:2:85cc:22a3:2f1b:43f9 preferred 86340/14340
```
Before you write a real host, read [what it has to do](#what-your-host-has-to-do), and start from [the example host](#the-example-host).

## The calls
| Call | What it does |
|-|-|
| `Secret.from_bytes(bytes)` | Takes the host's secret, or fails with `BadSecret` unless there are 16 bytes. |
| `Prefix.parse(text)`, `Prefix.from_bytes(bytes, length)`, `Prefix.new(bits, length)` | Take a prefix of 0 to 128 bits, from text, 16 bytes or a `U128`, or fail with `BadPrefix`. Bits after the prefix are ignored. |
| `derive(secret, prefix, interface, network, counter)` | Returns the `Address`, or fails with `Exhausted`. The names can be any bytes. |
| `address.bits`, `address.bytes()`, `"{address}"` | Give the address as a `U128`, 16 bytes or text. `address.identifier()` gives the part after the prefix. |
| `AddressTable.new(secret, interface, network)` | Opens a table that has just the address for `fe80::/64`, which lasts forever. |
| `AddressTable.restore(secret, interface, network, saved)` | Opens one with the counters that were saved. It fails with `BadSave` if the bytes are damaged, or were saved under other inputs. |
| `receive(message)` | Takes a Router Advertisement, from its ICMPv6 type byte on. It returns `:added`, `:refreshed` or `:ignored(reason)` for each prefix option, or fails with `BadAdvertisement`. |
| `elapse(seconds)` | Counts the lifetimes down. A prefix leaves when its valid lifetime reaches 0. |
| `report_passed(address)` | Records that an address passed detection, and remembers its counter. |
| `report_duplicate(address)` | Replaces an address with the next counter's, which is tentative and has the same lifetimes. It returns `:next(address)` or `:exhausted`. Both reports fail with `NotHeld` for an address that the table doesn't hold. |
| `set_limit(seconds)`, `lift_limit()` | Set, change or lift the [limit on lifetimes](#limiting-lifetimes). `set_limit` fails with `BadLimit` unless it's given 1 to 4294967294. |
| `entries()` | Lists each `prefix` with its `address`, `state`, and `valid` and `preferred` lifetimes, in the order added. A lifetime is `:seconds(n)` or `:forever`. |
| `save()` | Returns the bytes to store, which only `report_passed` changes. |

A call that fails changes nothing. An address is `:tentative` until it passes. Then it's `:preferred` while it has any preferred lifetime left, and otherwise `:deprecated`. A prefix whose attempts ran out is `:failed`, and has no address, until it leaves.

A prefix that's added starts at the counter that last passed there, or else at 0. A refresh keeps the address and whether it passed, and takes the advertised lifetimes, but never cuts the valid one below two hours or what it had left, whichever is less. An option is ignored for the first of these reasons that applies:

| Reason | The option |
|-|-|
| `:wrong_size` | Isn't 32 bytes |
| `:not_autonomous` | Doesn't have the autonomous flag |
| `:not_a_64` | Isn't for a /64 |
| `:link_local_or_multicast` | Is for a prefix in `fe80::/10` or `ff00::/8` |
| `:preferred_exceeds_valid` | Has a longer preferred lifetime than its valid one |
| `:new_but_expired` | Is for a new prefix, with a valid lifetime of 0 |
| `:table_full` | Is for a new prefix, when the table has 16, counting link-local |

## What your host has to do
- **Name each network differently.** Every link has `fe80::/64`, so on two networks with the same name, or an empty one, the host has the same link-local identifier and can be followed. Where there's no SSID, pass something else that's stable, such as the id of the network's saved profile.
- **Guard the secret.** To have it wiped from memory, put `must wipe memory` at the top of your program's main file, since a package can't do that.
- **Check each advertisement's checksum, hop limit and sender** before you pass it in.
- **Call `elapse` before each other call,** and carry any fraction of a second over yourself.

### Storing the counters
The saved bytes hold the counters and no lifetimes, so after a restart the host waits for an advertisement and runs detection again. They don't contain the secret or the names. Old bytes, as from a backup, open with no error, and can send the host back to an address that collided.
- **Let one copy at a time use them.** Take a lock before you read them, and hold it while you use the table. Every copy has to lock the same file, so don't remove it.
- **Keep them private,** since they show each prefix where the host has had a collision.
- **Store them only when they differ from what's stored, or nothing is.** Otherwise a neighbor can make you write just by advertising new prefixes.
- **Have them on the disk before you use an address.** That goes for the ones that you find at a start too, since the copy that stored them may have been killed before it synced their folder.

### Limiting lifetimes
A router can advertise a prefix forever and then vanish, and 15 such prefixes fill the table for good. A limit cuts any longer lifetime when a prefix is added or refreshed, though options are still judged by their lifetimes as advertised. Choose one that's well above the time between your routers' advertisements, and set it at every start, since it isn't saved.

Setting or lifting a limit only affects a prefix when that's next advertised, and never the link-local address. Nor does it override the two hours. If a prefix has 86400 seconds left when you set a limit of 3600, its next refresh leaves it valid for 7200, which then counts down to the limit.

### What a hostile neighbor can do
Neither advertisements nor claims to an address are authenticated, and a limit prevents none of these:
- **Deprecate an address, and then take it away.** One forged advertisement with lifetimes of 0 deprecates it at once, and it's gone within two hours unless its router advertises again. So send a router solicitation when an address is deprecated. That helps until the next forgery.
- **Keep the table full.** One message can take every free place, and repeating it keeps them. Listed prefixes keep their places while their routers advertise them. Opening the table again makes room, but only helps if your router is heard first.
- **Leave a prefix failed long after the neighbor has gone.** Contesting every address fails the prefix, and the real router's advertisements then keep it listed as failed. Wait a while, and open the table again.
- **Grow your memory and saved bytes without end.** The table never forgets a counter, since that would move an address. Each prefix that passes after a collision adds about 10 saved bytes, and more in memory.
- **Use up a prefix's attempts.** If a neighbor contests 255 addresses and lets the last pass, one collision fails that prefix from then on, even after a restart, and even if it's `fe80::/64`.

To open the table again, call `restore` with the latest saved bytes, and set your limit. Every prefix but link-local is then gone until it's next advertised, and each address has to pass detection again. That doesn't help with the last two. Their only remedy is a new table, which sends every prefix back to counter 0.

## The example host
host/main.stet stores its counters by the rules above, and sets a limit of ten hours. From this folder, build it, and make the secret and the advertisement that it reads:

```sh
stet build host/main.stet --dev -o tmp/example/host
cd tmp/example
printf 'sixteen byte key' >host.key
printf '\206\0\0\0\100\0\7\10\0\0\0\0\0\0\0\0' >advertisement.bin
printf '\3\4\100\300\0\1\121\200\0\0\70\100\0\0\0\0' >>advertisement.bin
printf '\40\1\15\270\0\1\0\2\0\0\0\0\0\0\0\0' >>advertisement.bin
```
Its arguments stand for its neighbors' addresses. If a neighbor has its first address, it moves to the next, and it's still there at the next start:

```console
$ ./host 2001:db8:1:2:85cc:22a3:2f1b:43f9
fe80::de91:fc22:895a:ed27 preferred forever/forever
2001:db8:1:2:a07f:3eb6:c17e:f7f1 preferred 35940/14340
$ ./host
fe80::de91:fc22:895a:ed27 preferred forever/forever
2001:db8:1:2:a07f:3eb6:c17e:f7f1 preferred 35940/14340
```
It drops a malformed advertisement with a warning. It exits with status 1 if it can't open its counters, and with 2 if an argument isn't an address, which it names.

demo/main.stet is a smaller program that uses just `derive`. It makes a random secret in the file that you name, and prints your address. Any more arguments are addresses that are taken.

    stet build demo/main.stet -o tmp/demo
    tmp/demo tmp/host.key 2001:db8:1:2::/64 wlan0 home

## How an address is chosen
Each of 256 attempts hashes the inputs with SipHash-2-4, keyed by the secret, to make a candidate. Counter 0 gets the first candidate that isn't reserved, counter 1 gets the next that's neither reserved nor a repeat, and so on. On a /64, an attempt takes about 70 ns, as bench/main.stet measures. These identifiers are reserved:

| Identifier of a /64 | Why | Under a longer prefix |
|-|-|-|
| all zeros | Subnet-router anycast (RFC 4291) | All zeros |
| `ffff:ffff:ffff:ff80` and above | Subnet anycast (RFC 2526) | The subnet's highest 128 |
| `fdff:ffff:ffff:ff80` to `fdff:ffff:ffff:ffff` | The same, in EUI-64 form | Doesn't apply |
| `0200:5eff:fe00:0000` to `0200:5eff:feff:ffff` | IANA's Ethernet block (RFC 5453) | Doesn't apply |

Under a prefix shorter than /64, the address's last 64 bits are judged as a /64's are. A /121 or longer has only reserved identifiers, so `derive` always fails there.

## What's proved
These hold for every secret, prefix, pair of names and counter:
- The address is the one that the rule above chooses, so the same inputs always give the same one, whatever form the prefix came in.
- Its identifier is never reserved, and is one attempt's hash, cut to length and never bent to fit.
- It keeps every bit of the prefix, whether you give and get a number, bytes or text. A printed address or prefix reads back as the same bits.
- Two counters never get the same address, if the other inputs are the same.
- `derive` always ends, and fails exactly when the attempts leave no usable candidate for that counter. Then all higher counters fail too.
- A secret or a prefix is refused only if it's malformed: a size other than 16 bytes, a length outside 0 to 128, or text that isn't an IPv6 address with a `/length`.
- Different prefixes, names or attempts never give SipHash the same message.
- Nothing in the package panics, short of running out of memory.

These hold for every address table, whatever bytes arrive:
- No advertisement takes away or changes an address, sends it back to detection, or cuts its valid lifetime below two hours or what it had left, whichever is less.
- While you have a limit, no advertisement raises a lifetime above it, or adds a prefix with a longer one. A limit lasts until you change it, lift it or open the table again.
- A prefix that's added or refreshed gets the advertised lifetimes, cut to any limit, apart from those two hours. Only that calculation is proved. Reading its inputs from the message and listing its exact answer are only tested.
- A limit is refused exactly when it's outside its range. Setting or lifting it changes nothing else.
- A prefix that comes back, after it expired or after a restart, has the address that last passed detection there. A restart has to use the latest saved bytes, and those are never refused.
- Each listed address is one that `derive` gives for its prefix, so it's inside that /64 and isn't reserved.
- The listing has at most 16 prefixes, and none twice. None has expired, or has a longer preferred lifetime than its valid one.
- A message is refused exactly when its header is wrong or short, or an option has size zero or runs past the end. A report is refused exactly when the table doesn't hold the address. A refused message, report or limit changes nothing.
- A duplicate is replaced by the next counter's address, and the attempts run out only when there's none.
- Saved bytes are opened only if they end with the right tag, which is a hash of the names and counters, keyed by the secret. Different names or counters never give that hash the same message, and it never shares one with an address's hash.

The laws that span several calls are in laws/. `stet prove` refuses a claim that's left to tests, there or in the package's modules, and no rule is left to a check at run time.

The proofs rely on std's claims about SipHash and the text of addresses. They take "reserved" to mean the table above, which nothing checks against the RFCs. They cover this version of the package, and not your host or the example programs.

## What's only tested
- The addresses agree with OpenSSL's SipHash on fixed examples, and with a slow model at every prefix length. Only these would notice if a later version moved a host's addresses.
- Unusual spellings of a prefix are read as a person would read them, and bad input gets the right error and wording.
- Identifiers differ between networks with different prefixes or names, and each input bit scrambles a /64's whole identifier, so it shouldn't reveal a name, even one that's a hardware address. Real privacy rests on SipHash's strength, on a random secret that stays secret, and on a long identifier.
- The table agrees with worked examples and a slow model, both with a limit and without. That covers which options it takes and why, its exact lifetimes, its states and order, and that a prefix starts at counter 0 if no address has passed there.
- Saved bytes keep their format, don't depend on the limit, and don't grow for prefixes that never collided. They're refused when they're cut short, have a bit flipped, or meet another secret or name. In general that rests on SipHash, as does their not revealing the secret, and wrong bytes have about one chance in 2^64 of being opened.
- Old saved bytes open, and a hostile neighbor can do what's listed above. The growth without end is only measured, by the benchmark.
- This page's two examples and the example host print what's shown.
- Once the example host has printed an address, its next start begins from that one or a later one, despite other copies, kills, disk errors and power losses. It never keeps a neighbor's address, however that's spelled. It stores its counters only at its first start or when they change, and no other user can read them, on a disk that keeps modes, as FAT doesn't.
- The demo makes one private, random secret, even when several first runs start at once, and an address that it printed survives a power loss.

Nothing checks that the secret is handled in constant time.

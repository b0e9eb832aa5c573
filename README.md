# stableiid
A Stet package that gives a host stable, opaque IPv6 addresses, by the method of RFC 7217. The host's interface identifier stays the same on one network, changes between networks, and doesn't reveal its hardware address. You can derive one address at a time, or have an [address table](#the-address-table) keep them all, from router advertisements to restarts.

Add it to your project with `stet add path/to/this/folder net/stableiid`. It uses no files, clock or network, and needs no grants.

```stet
import io
import net/stableiid { Prefix, Secret }

fn main() {
  // Each host makes its own 16 random bytes once, and stores them. demo/main.stet shows how.
  host_secret = Secret.from_bytes(io.read("host.key", max_bytes: 16))
  prefix = Prefix.parse("fe80::/64")
  address = stableiid.derive(host_secret, prefix, interface: "wlan0", network: "home", counter: 0)
  Console.print("{address}")  // such as fe80::de91:fc22:895a:ed27
}
```

If duplicate address detection fails, call `derive` again with the next counter. Store the counter that worked, if the address should stay put after the other host has left.

The package tells networks apart only by their prefix and their name. Every link has `fe80::/64`, so if you pass the same name on two networks, or an empty one, the host has the same link-local identifier on both and can be followed. Where there's no SSID, pass something else that's stable and particular to the network, such as the id of its saved profile.

| Call | What it does |
|-|-|
| `Secret.from_bytes(bytes)` | Takes the host's secret. It fails with `BadSecret` unless there are 16 bytes. |
| `Prefix.parse(text)`, `Prefix.from_bytes(bytes, length)`, `Prefix.new(bits, length)` | Take a prefix of 0 to 128 bits, from text, 16 bytes or a `U128`, or fail with `BadPrefix`. Bits after the prefix are ignored. |
| `derive(secret, prefix, interface, network, counter)` | Returns the `Address`, or fails with `Exhausted`. The names can be any bytes. |
| `address.bits`, `address.bytes()`, `"{address}"` | The full address, as a `U128`, 16 bytes or text. |
| `address.identifier()` | The part after the prefix, as a `U128`. |

## The address table
An `AddressTable` keeps a host's addresses for one secret, interface and network. It reads router advertisements, times the lifetimes, and remembers which counters worked. You still own the clock, the files and the network.

The example host, host/main.stet, reads an advertisement from a file, and its arguments stand for the addresses that its neighbors have. If one isn't an address, it names that one and exits with status 2.

If a neighbor has the host's first address, it moves to the next, and it's still there after a restart, when the neighbor has left:

    $ host 2001:db8:1:2:85cc:22a3:2f1b:43f9
    fe80::de91:fc22:895a:ed27 preferred forever/forever
    2001:db8:1:2:a07f:3eb6:c17e:f7f1 preferred 35940/14340
    $ host
    fe80::de91:fc22:895a:ed27 preferred forever/forever
    2001:db8:1:2:a07f:3eb6:c17e:f7f1 preferred 35940/14340

| Call | What it does |
|-|-|
| `AddressTable.new(secret, interface, network)` | Opens a table that has just the address for `fe80::/64`, which lasts forever. |
| `AddressTable.restore(secret, interface, network, saved)` | The same, with the counters that were saved. It fails with `BadSave` if the bytes are damaged, or were saved under another secret, interface or network. |
| `receive(message)` | Takes a Router Advertisement, from its ICMPv6 type byte on. Returns `:added`, `:refreshed` or `:ignored(reason)` for each Prefix Information option. It fails with `BadAdvertisement` if the header is wrong or short, or any option has size zero or runs past the end. |
| `set_limit(seconds)`, `lift_limit()` | Set, change or lift the [limit on lifetimes](#limiting-lifetimes). `set_limit` fails with `BadLimit` unless it's given 1 to 4294967294. |
| `elapse(seconds)` | Counts the lifetimes down. A prefix leaves when its valid lifetime reaches 0. If you call it often, carry the fractions of a second over yourself. |
| `report_passed(address)` | Records that an address passed duplicate address detection, and remembers its counter. |
| `report_duplicate(address)` | Replaces an address with the next counter's, which is tentative and has the same lifetimes. Returns `:next(address)`, or `:exhausted` if there's none. Both reports fail with `NotHeld` for an address that the table doesn't hold. |
| `entries()` | Lists each `prefix` with its `address`, `state`, and `valid` and `preferred` lifetimes, in the order added. A lifetime is `:seconds(n)` or `:forever`. |
| `save()` | Returns the bytes to store, which only `report_passed` changes. |

A call that fails changes nothing. An address is `:tentative` until it passes. Then it's `:preferred` while it has any preferred lifetime left, and otherwise `:deprecated`. A prefix whose attempts ran out is `:failed`, and has no address, until it leaves.

An option is ignored for the first of these reasons that applies:

| Reason | The option |
|-|-|
| `:wrong_size` | Isn't 32 bytes |
| `:not_autonomous` | Doesn't have the autonomous flag |
| `:not_a_64` | Isn't for a /64 |
| `:link_local_or_multicast` | Is for a prefix in `fe80::/10` or `ff00::/8` |
| `:preferred_exceeds_valid` | Has a longer preferred lifetime than its valid one |
| `:new_but_expired` | Is for a new prefix, with a valid lifetime of 0 |
| `:table_full` | Is for a new prefix, when the table has 16, counting link-local |

A refresh keeps the address and whether it passed, and replaces the preferred lifetime. It replaces the valid lifetime if the advertised one exceeds two hours or what's left. Otherwise that becomes the smaller of those two.

A prefix that's added starts at the counter that last passed there, even if it has left since, or else at 0. The saved bytes hold those counters and no lifetimes, so after a restart the host waits for an advertisement and runs detection again. They grow by about 10 bytes for each prefix that passed after a collision, and anyone who can read them can see those prefixes. They end with a 64-bit SipHash tag, and don't contain the secret or the names.

### Storing the counters
The package can't tell old saved bytes from the latest. If old ones are put back, as from a backup, they open with no error, and each prefix goes back to the counter that it had then. So the host can lose an address that it was using, and return to one that collided. Detection moves it on again only if the neighbor is there to answer.

Your host should do as the example host does:
- **Let one copy at a time use them.** Take a lock before you read them, and hold it for as long as you use the table. Every copy has to lock the same file, so don't remove it.
- **Keep them private.** They show each prefix where the host has had a collision, so only its own user should be able to read them.
- **Store them only when they differ from what's stored, or nothing is.** Otherwise a neighbor can make you write just by advertising new prefixes.
- **Have them on the disk before you use an address.** That goes for the ones that you find at a start too, since the copy that stored them may have been killed before it synced their folder.

### Limiting lifetimes
A router can advertise a prefix forever and then vanish, and 15 such prefixes fill the table for good. While there's a limit, an option that adds or refreshes a prefix has any longer lifetime, forever included, cut to the limit. It's still reported as added or refreshed, and options are still ignored by their lifetimes as advertised. Choose a limit that's well above the time between your routers' advertisements, or addresses will expire between them.

A table opens with no limit, even from saved bytes. Setting, changing or lifting it doesn't change the listing: it takes effect on a prefix when that's next advertised, so never on one whose router has already gone. The link-local address still lasts forever.

The limit doesn't override the two hours that a refresh has to leave. If a prefix has 86400 seconds left when you set a limit of 3600, its next refresh leaves it 7200/3600. No refresh raises that 7200, so it counts down to the limit. A prefix that's added under that limit gets no more than 3600.

### What a hostile neighbor can do
Neither advertisements nor claims to an address are authenticated, and a limit on lifetimes prevents none of these:
- **Deprecate an address, and then take it away.** One forged advertisement with lifetimes of 0 deprecates the address at once, and it's gone two hours later, or sooner if it had less left, unless its router advertises again. The table can't tell a forgery, so you can't prevent this. You can send a router solicitation when an address is deprecated, since the router's answer makes it preferred again, until the next forgery.
- **Keep the table full.** One message can take every free place, and repeating it before the limit runs out keeps them, so every new prefix is ignored as `:table_full`. A shorter limit only makes the neighbor repeat it more often. Prefixes that are already listed keep their places while their routers advertise them. Opening the table again makes room, but that only helps if your router is heard before the neighbor is. Otherwise you can do nothing until the neighbor stops and the limit runs out.
- **Leave a prefix failed long after it has gone.** A neighbor that contests every address fails the prefix. Each advertisement from the real router then refreshes it, so it never leaves and never gets another try, even a year later. When a prefix is `:failed`, wait a while and open the table again. The prefix then starts from the counter that last passed there, or from 0.
- **Grow your memory and saved bytes without end.** The table remembers any number of counters, since forgetting one would move an address. A neighbor can advertise one short-lived prefix after another, contest each one's first address and let the next pass. Each adds about 10 saved bytes, and more in memory, for good.
- **Use up a prefix's attempts.** A prefix never goes back to a lower counter than the one that last passed. A neighbor that contests 255 addresses and lets the last pass leaves that prefix a single attempt, even after a restart. From then on, one collision fails it until it leaves and returns, or the table is opened again. `fe80::/64` never leaves.

To open the table again, call `restore` with the latest saved bytes, and set your limit. That drops every prefix but link-local until it's next advertised, and each address has to pass detection again. It doesn't help with the last two. Their only remedy is to open a table without the saved bytes, which sends every prefix back to counter 0.

## How an address is chosen
Each of 256 attempts hashes the inputs with SipHash-2-4, keyed by the secret, to make a candidate. candidates.stet gives the exact bytes. Counter 0 gets the first candidate that isn't reserved, counter 1 gets the next that's neither reserved nor a repeat, and so on. These identifiers are reserved:

| Identifier of a /64 | Why | Under a longer prefix |
|-|-|-|
| all zeros | Subnet-router anycast (RFC 4291) | All zeros |
| `ffff:ffff:ffff:ff80` and above | Subnet anycast (RFC 2526) | The subnet's highest 128 |
| `fdff:ffff:ffff:ff80` to `fdff:ffff:ffff:ffff` | The same, in EUI-64 form | Doesn't apply |
| `0200:5eff:fe00:0000` to `0200:5eff:feff:ffff` | IANA's Ethernet block (RFC 5453) | Doesn't apply |

Under a prefix shorter than /64, the address's last 64 bits are judged as a /64's are. A /121 or longer has only reserved identifiers, so `derive` always fails there.

On a /64, a call takes about 70 ns for each attempt, and counter n nearly always takes n + 1 of them. bench/main.stet measures that.

## The demo
It makes a secret in the file that you name, and prints your address. Any more arguments are addresses that other hosts have, so pass it its own answer to see it retry.

    stet build demo/main.stet -o tmp/demo
    tmp/demo tmp/host.key 2001:db8:1:2::/64 wlan0 home
    tmp/demo tmp/host.key 2001:db8:1:2::/64 wlan0 home "$(tmp/demo tmp/host.key 2001:db8:1:2::/64 wlan0 home)"

## What's proved
For every secret, prefix, pair of names and counter:
- The address is the one that the rule above chooses, so it depends on nothing else, and the same inputs always give the same one. Neither the bits after the prefix nor the form that it came in makes a difference.
- Its identifier is never all zeros, in the subnet anycast range, or otherwise reserved.
- It keeps every bit of the prefix, from the number, the 16 bytes or the text that you gave, to the number, the 16 bytes or the text that you get back.
- It's one attempt's hash just as it came, cut to the identifier's length. No value is bent to fit.
- Two counters never get the same address, if the other inputs are the same.
- `derive` fails exactly when the 256 attempts leave no usable candidate for that counter. Each usable candidate goes to some counter, and once a counter fails, so do all higher ones. It always ends.
- A secret or a prefix is refused only if it's malformed: a size other than 16 bytes, a length outside 0 to 128, or text that isn't an IPv6 address with a `/length`.
- A printed address or prefix reads back as the same bits.
- Different prefixes, names or attempts never give SipHash the same message.
- Nothing in the package panics, short of running out of memory.

For every address table, and whatever bytes arrive:
- No advertisement takes away or changes an address, sends it back to detection, or cuts its valid lifetime below two hours or what it had left, whichever is less. The preferred lifetime has no such floor, so an advertisement can deprecate an address at once.
- While you have a limit, no advertisement raises a lifetime above it, or adds a prefix with a longer one. A limit lasts until you change it, lift it or open the table again.
- A prefix that's added or refreshed gets the advertised lifetimes, cut to the limit if there is one, but a refresh still leaves the valid lifetime its two hours or what it had left. Only that calculation is proved. That it's given the message's lifetimes, and that the listing shows its exact answer, is only tested.
- A limit is refused exactly when it's outside 1 to 4294967294, and then the old one stays. Setting or lifting it changes nothing else in the table.
- A prefix that comes back, after it expired or after a restart, has the address that last passed detection there, whatever happened in between. A restart has to use the latest saved bytes, and those are never refused.
- Each listed address is one that `derive` gives for its prefix. It's inside that /64, and isn't reserved.
- The listing has at most 16 prefixes, and none twice. None has expired, or has a longer preferred lifetime than its valid one.
- A message is refused exactly when its header is wrong or short, or an option has size zero or runs past the end. A report is refused exactly when the table doesn't hold the address. A refusal changes nothing.
- A duplicate is replaced by the next counter's address, and the attempts run out only when there's none.
- Saved bytes are opened only if they end with the right tag, which is a hash of the names and counters, keyed by the secret. Different names or counters never give that hash the same message, and it never shares one with an address's hash.

The laws that span several calls are in proved.stet. `stet prove` refuses a claim that's left to tests, there or in any of the package's other modules, and test/must_be_proved.sh checks that it does.

### Where the proofs stop
- They rely on std's own claims. So "what a text spells" is std's grammar for addresses, and "SipHash" is std's definition of it.
- "Reserved" means the table above. Nothing checks that table against the RFCs.
- They're about this version. If a later one changed the hashed message and its definition together, only the tests' fixed examples and model would notice that hosts had new addresses.
- They don't cover the demo, the benchmark or this page's examples, or whether your host stores the saved bytes.

## What's only tested
- That the addresses agree with OpenSSL's SipHash on fixed examples, and with a slow model at every prefix length.
- That std reads unusual spellings of a prefix as a person would, on examples worked out by hand.
- Which error a bad secret or prefix gets, and the errors' wording.
- That identifiers differ between networks with different prefixes or names, and don't reveal their inputs. The package is never given the hardware address, unless you use it as a name, and names only reach the identifier through the hash. The tests check that each input bit scrambles a /64's whole identifier. Real privacy rests on SipHash's strength, on a random secret that stays secret, and on a long identifier.
- These parts of the table, against worked examples and a slow model on random runs:
  - Which options it takes, and the reasons that it gives.
  - The exact lifetimes that it reads, counts down and lists, and that a duplicate's replacement keeps them.
  - Its states, and the order of its listing once a prefix has left.
  - That a prefix starts at counter 0 if no address has passed there, and that the link-local address lasts forever.
  - That a table with no limit answers in every way as it did before there were limits.
- That saved bytes are refused when they're cut short, have any one bit flipped, or meet another secret or name. In general that rests on SipHash, and so does their not revealing the secret: wrong bytes have about one chance in 2^64 of being opened.
- That the saved bytes keep their format, don't depend on the limit, and don't grow for prefixes that never collided.
- That old saved bytes open, and the first three things that a hostile neighbor can do, with their remedies.
- That the example host prints what's shown, and these rules of it, on a simulated machine:
  - Once it has printed an address, its next start begins from that address or a later one, despite other copies, kills, disk errors and power losses.
  - It never keeps an address that it was told a neighbor has, however that's spelled. An argument that isn't an address changes nothing.
  - No other user can read the counters that it stores, even if it's stopped partway. That takes a disk which keeps modes, as FAT doesn't.
  - It stores them at its first start, and after that only when they change.
- That the demo makes a random secret which other users can't read, and makes only one when several first runs start at once. An address that it printed survives a power loss, even if the run that made the secret crashed or met a disk error.

No rule is left to a check at run time. Nothing checks that the secret is handled in constant time. The package doesn't wipe it from memory either: for that, put `must wipe memory` at the top of your program's main file, since the line has no effect in a package.

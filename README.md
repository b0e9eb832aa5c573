# stableiid
A Stet package that gives a host stable, opaque IPv6 addresses, by the method of RFC 7217. The host's interface identifier stays the same on one network, changes between networks, and doesn't reveal its hardware address.

Add it to your project with `stet add path/to/this/folder net/stableiid`. It uses no files, clock or network, and needs no grants.

```stet
import io
import net/stableiid { Prefix, Secret }

fn main() {
  // Each host makes its own 16 random bytes once, and stores them. demo/main.stet shows how.
  host_secret = Secret.from_bytes(io.read("host.key", max_bytes: 16))
  prefix = Prefix.parse("fe80::/64")
  address = stableiid.derive(host_secret, prefix, interface: "wlan0", network: "home", counter: 0)
  Console.print("{address}")  // such as fe80::de91:fc22:895a:ed27
}
```

If duplicate address detection fails, call `derive` again with the next counter. Store the counter that worked, if the address should stay put after the other host has left.

The package tells networks apart only by their prefix and their name. Every link has `fe80::/64`, so if you pass the same name on two networks, or an empty one, the host has the same link-local identifier on both and can be followed. Where there's no SSID, pass something else that's stable and particular to the network, such as the id of its saved profile.

| Call | What it does |
|-|-|
| `Secret.from_bytes(bytes)` | Takes the host's secret. It fails with `BadSecret` unless there are 16 bytes. |
| `Prefix.parse(text)`, `Prefix.from_bytes(bytes, length)`, `Prefix.new(bits, length)` | Take a prefix of 0 to 128 bits, from text, 16 bytes or a `U128`, or fail with `BadPrefix`. Bits after the prefix are ignored. |
| `derive(secret, prefix, interface, network, counter)` | Returns the `Address`, or fails with `Exhausted`. The names can be any bytes. |
| `address.bits`, `address.bytes()`, `"{address}"` | The full address, as a `U128`, 16 bytes or text. |
| `address.identifier()` | The part after the prefix, as a `U128`. |

## How an address is chosen
Each of 256 attempts hashes the inputs with SipHash-2-4, keyed by the secret, to make a candidate. candidates.stet gives the exact bytes. Counter 0 gets the first candidate that isn't reserved, counter 1 gets the next that's neither reserved nor a repeat, and so on. These identifiers are reserved:

| Identifier of a /64 | Why | Under a longer prefix |
|-|-|-|
| all zeros | Subnet-router anycast (RFC 4291) | All zeros |
| `ffff:ffff:ffff:ff80` and above | Subnet anycast (RFC 2526) | The subnet's highest 128 |
| `fdff:ffff:ffff:ff80` to `fdff:ffff:ffff:ffff` | The same, in EUI-64 form | Doesn't apply |
| `0200:5eff:fe00:0000` to `0200:5eff:feff:ffff` | IANA's Ethernet block (RFC 5453) | Doesn't apply |

Under a prefix shorter than /64, the address's last 64 bits are judged as a /64's are. A /121 or longer has only reserved identifiers, so `derive` always fails there.

On a /64, a call takes about 70 ns for each attempt, and counter n nearly always takes n + 1 of them. bench/main.stet measures that.

## The demo
It makes a secret in the file that you name, and prints your address. Any more arguments are addresses that other hosts have, so pass it its own answer to see it retry.

    stet build demo/main.stet -o tmp/demo
    tmp/demo tmp/host.key 2001:db8:1:2::/64 wlan0 home
    tmp/demo tmp/host.key 2001:db8:1:2::/64 wlan0 home "$(tmp/demo tmp/host.key 2001:db8:1:2::/64 wlan0 home)"

## What's proved
For every secret, prefix, pair of names and counter:
- The address is the one that the rule above chooses, so it depends on nothing else, and the same inputs always give the same one. Neither the bits after the prefix nor the form that it came in makes a difference.
- Its identifier is never all zeros, in the subnet anycast range, or otherwise reserved.
- It keeps every bit of the prefix, from the number, the 16 bytes or the text that you gave, to the number, the 16 bytes or the text that you get back.
- It's one attempt's hash just as it came, cut to the identifier's length. No value is bent to fit.
- Two counters never get the same address, if the other inputs are the same.
- `derive` fails exactly when the 256 attempts leave no usable candidate for that counter. Each usable candidate goes to some counter, and once a counter fails, so do all higher ones. It always ends.
- A secret or a prefix is refused only if it's malformed: a size other than 16 bytes, a length outside 0 to 128, or text that isn't an IPv6 address with a `/length`.
- A printed address or prefix reads back as the same bits.
- Different prefixes, names or attempts never give SipHash the same message.
- Nothing in the package panics, short of running out of memory.

The laws that span several calls are in proved.stet. `stet prove` refuses a claim that's left to tests, there or in any of the package's other modules, and test/must_be_proved.sh checks that it does.

### Where the proofs stop
- They rely on std's own claims. So "what a text spells" is std's grammar for addresses, and "SipHash" is std's definition of it.
- "Reserved" means the table above. Nothing checks that table against the RFCs.
- They're about this version. If a later one changed the hashed message and its definition together, only the tests' fixed examples and model would notice that hosts had new addresses.
- They don't cover the demo or the benchmark.

## What's only tested
- That the addresses agree with OpenSSL's SipHash on fixed examples, and with a slow model at every prefix length.
- That std reads unusual spellings of a prefix as a person would, on examples worked out by hand.
- Which error a bad secret or prefix gets, and the errors' wording.
- That identifiers differ between networks with different prefixes or names, and don't reveal their inputs. The package is never given the hardware address, unless you use it as a name, and names only reach the identifier through the hash. The tests check that each input bit scrambles a /64's whole identifier. Real privacy rests on SipHash's strength, on a random secret that stays secret, and on a long identifier.
- That the demo makes a random secret which other users can't read, and makes only one when several first runs start at once. An address that it printed survives a power loss, even if the run that made the secret crashed or met a disk error.

No rule is left to a check at run time. Nothing checks that the secret is handled in constant time. The package doesn't wipe it from memory either: for that, put `must wipe memory` at the top of your program's main file, since the line has no effect in a package.

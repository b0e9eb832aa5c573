# Notes

## Open questions about the spec
- **What is a "duplicate"?** The package can't see the network. It takes a counter of n to mean that the addresses for counters 0 to n - 1 were found in use, and never offers one of those again. A host that knows an address is taken for another reason asks again with the next counter.
- **How many attempts?** The spec gives no number. There are 256 for each prefix, interface and network, shared by all counters, so a counter of 256 or more always fails. A host may give up sooner: RFC 7217 suggests three retries.
- **Which prefix lengths?** The spec doesn't say /64, so every length from 0 to 128 is taken, and the identifier fills the rest of the address. A short identifier hides little, and can be the same on two networks by chance: a /120 has only 127 usable ones. A /121 or longer has none, and always fails.
- **May the network's name be empty?** It may, as in RFC 7217, where it's optional. But two networks with the same prefix and the same name get the same identifier, so a host that passes no name has one link-local address everywhere. Refusing an empty name would catch that, but would also refuse a host that has none to give.
- **Should a prefix that no host can use be refused?** Any is taken, even a multicast one, and deciding whether to trust an advertisement is the host's job. Only the identifier is checked, so `::/0` can give a multicast address, and `::/120` can give `::1`. The alternative is to refuse prefixes that overlap such ranges.
- **Which values are reserved?** The spec names two kinds, after "such as". RFC 2526 has two forms of the anycast range, and both are skipped. So is the other range in the registry of RFC 5453, IANA's Ethernet block.

## Rules that must always hold
1. My address on a network stays the same, for as long as my secret and inputs do.
2. Nobody can follow me by my identifier from one network to another with a different prefix or name, or learn my hardware address from it.
3. I'm never given an identifier that's all zeros or in the reserved subnet anycast range.
4. A reserved candidate is skipped, and never bent to fit.
5. My address keeps every bit of the advertised prefix.
6. After a collision, the next counter never gives me an address that I've already tried.
7. When the attempts run out I'm told so, and not before.

## Other rules
- The hashed message in candidates.stet is fixed, since changing it would change every host's address.
- Names are compared byte for byte, with no folding of case, and may be empty or of any length.
- Any 16 bytes are taken as a secret. Making them random is the host's job, so even 16 zeros aren't refused. The demo uses a file that's already there whatever its permissions are.
- `Prefix.parse` refuses an address that has no `/length`, and an IPv4 network. It also refuses brackets, a zone such as `%eth0`, spaces, and a length with a sign or a leading zero.

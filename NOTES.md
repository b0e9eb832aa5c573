# Notes

## Rules that must always hold
1. My address on a network stays the same, for as long as my secret and inputs do. So no version may change the hashed message in candidates.stet.
2. Nobody can follow me by my identifier from one network to another with a different prefix or name, or learn my hardware address from it.
3. Whether it comes from `derive` or the table, my address keeps every bit of the advertised prefix, and its identifier is never all zeros, in the subnet anycast range or otherwise reserved.
4. A reserved candidate is skipped, and never bent to fit.
5. After a collision, the next counter never gives me an address that I've already tried.
6. When the attempts run out I'm told so, and not before.
7. When a prefix returns, after expiry or a restart, I get the address that last passed detection there.
8. No advertisement takes away or changes an address of mine, or cuts its valid lifetime below two hours or what it had left, whichever is less.
9. While I have a limit, no advertisement raises a lifetime of mine above it.
10. The bytes that I store don't reveal my secret, and don't grow for prefixes that never collided.
11. Once the example host has printed an address, its next start begins from that address or a later one, whatever other copies ran, and even after a kill or a power loss.
12. The example host never keeps an address that it was told a neighbor has.
13. No other user can read counters that the example host stores.

## Other rules
- A counter of n means that the addresses for counters 0 to n - 1 were found in use. A host that knows an address is taken for another reason asks again with the next counter.
- A host may give up before the 256 attempts run out. RFC 7217 suggests three retries, and the demo stops there.
- `derive` takes any prefix, even a multicast one, and only checks the identifier. So `::/0` can give a multicast address, and `::/120` can give `::1`. A short identifier hides little, and can be the same on two networks by chance.
- Names are compared byte for byte, with no folding of case, and may be empty or of any length.
- Any 16 bytes are taken as a secret, even 16 zeros. The demo uses a secret's file that's already there, whatever its permissions are.
- `Prefix.parse` refuses brackets, a zone such as `%eth0`, spaces, and a length with a sign or a leading zero.
- The table reads only the first two bytes of an advertisement's header, so a router lifetime of 0 doesn't stop its prefixes from being taken. A message may have no options, and may be of any length.
- Each option sees what the earlier ones in its message did, so a prefix that's named twice is added and then refreshed.
- Lifetimes count down in every state, and a failed prefix counts toward the 16.
- Reporting that an address passed a second time changes nothing.
- Empty saved bytes are refused as damaged. A refusal doesn't say whether the bytes were damaged or saved under other inputs.
- A second copy of the example host waits for as long as the first runs, with no time limit. Their lock file, wlan0-home.lock, stays in the folder.
- The example host reads its arguments as the demo does. An IPv4 address is taken, and collides with nothing. Brackets, a zone such as `%wlan0` and a `/length` are refused, before any file is touched.
- If the example host finds counters that other users have any access to, it changes their mode to 0600 without storing them again. If the disk refuses that, it warns and carries on.

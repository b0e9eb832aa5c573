# Reviews

## 2027-01-07, at 9ed20d5
**No bug found.**

### What I tried
- A caller outside the package, against a separate model with its own SipHash. They agreed on 646 calls of `derive`, at every prefix length, and on 127,000 table calls. Those mixed good, cut and malformed messages, lifetimes and limits at their edges, huge elapsed times, full tables, stale reports, attempts running out and 900 restarts. The model follows NOTES.md on the first question below.
- Saved bytes cut at each size, doubled, padded, with each bit flipped, and with a letter moved from one name to the other. All were refused.
- 26 odd spellings of a prefix, a message of 2047 prefixes, and 200,000 contested prefixes in each of four bit patterns. The answers were right, and time grew in step with the input.
- The demo with a secret that's short, empty, endless, piped or behind a link, and 40 first runs at once. Both of README.md's programs, and its host with a counters file cut short.

### For the owner to decide
I saw each of these. The documents name them or follow from the tickets, but they could hurt a user. P is 2001:db8:1:2::/64.
1. **A refresh can leave more than a limit that's under two hours.** Add P with 86400/14400, set a limit of 3600, and advertise P again: it has 7200/3600. The ticket's wording gives 3600/3600, but that would break the earlier two-hour rule. This is NOTES.md's open question.
2. **A failed prefix stays failed for as long as its router advertises it.** After 256 duplicates, and a year of advertisements ten minutes apart, P still had no address. If a neighbor lets the 256th address pass, a single collision fails the prefix from then on, even after a restart, and even for `fe80::/64`.
3. **The table can still be kept full.** A limit that's set after 15 everlasting prefixes doesn't clear them, and P is `:table_full` a year later. With a limit of 36000 set first, one hostile message every ten hours keeps P out too.
4. **The saved bytes show where the host has been, and grow without end.** They hold each contested prefix in the clear, and 200,000 of them took 2 MB. README.md's host stores them with `io.save`, which gave mode 0644, so other users could read them.
5. **A weak secret gets no warning.** Sixteen zeros are taken, and the demo uses a secret's file that has mode 0644. Whoever knows the secret can work out the host's address on any network whose name they know.
6. **Networks with the same name, or an empty one, share a link-local identifier,** so the host can be followed between them.
7. **`derive` can give an address that a host can't use.** `ff02::/64` gave a multicast address, and so did `::/0` for one name in about 250. The table isn't affected.

### What's called proved
In a scratch copy, `stet prove` still passed after each of these slips, so only tests stand in their way:
- `entries` lists every preferred lifetime as 0, or `receive` takes every option with a preferred lifetime of 0. README.md called the exact lifetimes proved, but the claim covers only the step between those two.
- A prefix with no remembered counter starts at 1, and not at 0.
- A duplicate's replacement is valid forever.

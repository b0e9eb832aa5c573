# Reviews

## 2027-01-07, at 9ed20d5
**No bug found.**

### What I tried
- A caller outside the package, against a separate model with its own SipHash. They agreed on 646 calls of `derive`, at every prefix length, and on 127,000 table calls. Those mixed good, cut and malformed messages, lifetimes and limits at their edges, huge elapsed times, full tables, stale reports, attempts running out and 900 restarts. The model follows NOTES.md on the first question below.
- Saved bytes cut at each size, doubled, padded, with each bit flipped, and with a letter moved from one name to the other. All were refused.
- 26 odd spellings of a prefix, a message of 2047 prefixes, and 200,000 contested prefixes in each of four bit patterns. The answers were right, and time grew in step with the input.
- The demo with a secret that's short, empty, endless, piped or behind a link, and 40 first runs at once. Both of README.md's programs, and its host with a counters file cut short.

### For the owner to decide
I saw each of these. The documents name them or follow from the tickets, but they could hurt a user. P is 2001:db8:1:2::/64.
1. **A refresh can leave more than a limit that's under two hours.** Add P with 86400/14400, set a limit of 3600, and advertise P again: it has 7200/3600. The ticket's wording gives 3600/3600, but that would break the earlier two-hour rule. This is NOTES.md's open question.
2. **A failed prefix stays failed for as long as its router advertises it.** After 256 duplicates, and a year of advertisements ten minutes apart, P still had no address. If a neighbor lets the 256th address pass, a single collision fails the prefix from then on, even after a restart, and even for `fe80::/64`.
3. **The table can still be kept full.** A limit that's set after 15 everlasting prefixes doesn't clear them, and P is `:table_full` a year later. With a limit of 36000 set first, one hostile message every ten hours keeps P out too.
4. **The saved bytes show where the host has been, and grow without end.** They hold each contested prefix in the clear, and 200,000 of them took 2 MB. README.md's host stores them with `io.save`, which gave mode 0644, so other users could read them.
5. **A weak secret gets no warning.** Sixteen zeros are taken, and the demo uses a secret's file that has mode 0644. Whoever knows the secret can work out the host's address on any network whose name they know.
6. **Networks with the same name, or an empty one, share a link-local identifier,** so the host can be followed between them.
7. **`derive` can give an address that a host can't use.** `ff02::/64` gave a multicast address, and so did `::/0` for one name in about 250. The table isn't affected.

### What's called proved
In a scratch copy, `stet prove` still passed after each of these slips, so only tests stand in their way:
- `entries` lists every preferred lifetime as 0, or `receive` takes every option with a preferred lifetime of 0. README.md called the exact lifetimes proved, but the claim covers only the step between those two.
- A prefix with no remembered counter starts at 1, and not at 0.
- A duplicate's replacement is valid forever.

## 2027-01-07, at 5137db9
**No bug found.** This second review looked where the one above didn't, and didn't check what's called proved again.

### What I tried
- One script of 250,000 calls in the development, optimized, JavaScript and Wasm builds, with numbers around 2^31, 2^53 and 2^64, and junk in an option's unused bits. All four gave the same answers and saved bytes. NOTES.md's rules 5, 8, 9 and 12 held in those answers, and addresses were printed as Python prints them.
- A like script with no limit, against the package as it was before limits (bd928db). The answers and saved bytes were the same.
- Getting the secret out of a `Secret` or a table by printing, tracing, failing, comparing or encoding it, and changing an `Address` or a `Prefix` from outside. The compiler refused each, or showed only the type's name.
- README.md's host, released from a user's project, with a kill, a full disk or an I/O error as it opened, read, wrote, synced or renamed a file (66 runs). The next start always worked, and kept each address that had been printed. A counters file behind a link worked too, and a changed secret was refused.
- README.md's advice on `must wipe memory`. A dump of the host at its exit held the secret without that line, and didn't with it.
- The demo with file and network names that aren't UTF-8 or that look like flags, a dangling link, and odd spellings of a taken address.

### For the owner to decide
I saw each of these, and the numbers go on from the list above. None breaks a rule of the package. A is P's address for counter 0 and B for counter 1, as in TICKET.md.

8. **Old saved bytes open without warning, and move an address back to one that collided.** Save, let A collide and B pass, and put the first file back: the host gets A. README.md says to use the latest bytes, but its host has no lock, so two copies of it overwrite each other's. I ran two at once, with the link-local address contested in one. In 74 of 200 tries, the next start had forgotten the address that passed there.
9. **One forged advertisement deprecates an address, and cuts its valid lifetime to two hours.** With A at 86400/14400, P with 0/0 leaves it 7200/0, and it's gone two hours later unless the router advertises again. The ticket and RFC 4862 ask for this, but README.md's "What a hostile neighbor can do" doesn't list it.
10. **README.md's host rewrites all of its counters whenever an address passes, even if none changed.** With a million contested prefixes saved (item 4), a start and one 496-byte advertisement of 15 new prefixes wrote 160 MB, and left the file as it was. A neighbor could wear out a small device's flash that way.
11. **README.md's host compares its neighbors' addresses by their spelling.** Given A in capitals, or as `2001:0db8:0001:0002:85cc:22a3:2f1b:43f9`, it keeps A as preferred, where the demo moves to B. That line only stands in for real detection, but a reader may copy it.
12. **The table takes prefixes that no link should have.** `::/64`, the discard prefix `100::/64` and NAT64's `64:ff9b::/64` were each added, with an address. The ticket only rules out link-local and multicast ones.

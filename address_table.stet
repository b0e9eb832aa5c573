// Keeps a host's addresses for one secret, interface and network (RFC 4862, section 5.5).

import u128 { U128 }
import ./advertisement { BadAdvertisement, Offer, Reason, is_well_formed, prefix_options }
import ./counters { BadSave, Counters, is_tagged }
import ./identity { Identity }
import ./lifetime { Lifetime, refreshed_valid }
import ./prefix { Prefix }
import ./secret { Secret }
import ./stableiid { Address }

const max_prefixes = 16
const max_limit = 0xffff_fffe  // The longest lifetime that a router can give, short of forever.
const link_local: u64 = 0xfe80 << 48

pub type State = tentative | preferred | deprecated | failed

// One line of a table's listing. Only a failed prefix has no address.
pub data Entry {
  prefix: Prefix,
  address: Address?,
  state: State,
  valid: Lifetime,
  preferred: Lifetime,
}

// What became of one of an advertisement's prefix options.
pub type Outcome = added | refreshed | ignored(Reason)

// What a prefix has after its address was reported as a duplicate.
pub type Retry = next(Address) | exhausted

pub data NotHeld { address: Address }

pub NotHeld is Shown {
  fn text(self) -> Text { "the table doesn't hold {@address}" }
}

pub data BadLimit { seconds: Int }

pub BadLimit is Shown {
  fn text(self) -> Text {
    "a limit is from 1 to {max_limit} seconds, and not {@seconds}"
  }
}

pub type AddressTable {
  identity: Identity,
  slots: List<Slot>,
  counters: Counters,
  internal readonly limit: Lifetime,  // This is forever when the host hasn't set one.
}
  claim not @limit.is_over()
  claim @slots.size <= 16
  claim every slot in @slots { slot.is_sound(@identity) }
  claim every i in 0..@slots.size {
    every j in 0..i { @slots[j].prefix != @slots[i].prefix }
  }

// `held` is none once the attempts have run out.
data Slot { prefix: Prefix, held: Held?, valid: Lifetime, preferred: Lifetime }

data Held { address: Address, counter: u8, has_passed: Bool }

// Opens a table for a host that has nothing saved. The names are those that `derive` takes.
pub fn AddressTable.new(host_secret: Secret, interface: [u8], network: [u8]) -> AddressTable
    uses nothing {
  open(Identity.new(host_secret, interface, network), Counters.new())
}

// Opens a table with the bytes that `save` gave. They restore the counters, and nothing else.
pub fn AddressTable.restore(
  host_secret: Secret,
  interface: [u8],
  network: [u8],
  saved: [u8],
) -> AddressTable fails BadSave uses nothing {
  claim if succeeds {
    is_tagged(Identity.new(host_secret, interface, network), saved)
  }

  identity = Identity.new(host_secret, interface, network)
  counters = Counters.restore(identity, saved)
  open(identity, counters)
}

fn open(take identity: Identity, take counters: Counters) -> AddressTable {
  offer = Offer { prefix: Prefix.of_64(link_local), valid: :forever, preferred: :forever }
  first = new_slot(identity, counters, offer)
  AddressTable { identity, slots: [first], counters, limit: :forever }
}

// Returns the bytes for the host to store. Only `report_passed` changes them.
pub fn AddressTable.save(self) -> List<u8> { @counters.save(@identity) }

// Limits the lifetimes that advertisements give from now on. A prefix that's already listed keeps
// its own until it's next advertised, and even then keeps its two hours. The limit isn't saved.
pub fn AddressTable.set_limit(edit self, seconds: Int) fails BadLimit {
  claim succeeds == (1 <= seconds <= 4_294_967_294)
  claim if fails { identical(self, old self) }
  claim if succeeds { @limit is :seconds(limit) and limit == seconds }
  claim identical(self, AddressTable { ..old self, limit: @limit })

  if not (1 <= seconds <= max_limit) { fail BadLimit { seconds } }
  @limit = :seconds(u32(seconds))
}

// Lets advertisements give any lifetime again.
pub fn AddressTable.lift_limit(edit self) {
  claim identical(self, AddressTable { ..old self, limit: :forever })

  @limit = :forever
}

// Lists the prefixes in the order that they were added.
pub fn AddressTable.entries(self) -> List<Entry> {
  claim result.size <= 16
  claim every address: Address {
    @holds(address) == any entry in result { entry.address == some(address) }
  }

  claim every i in 0..result.size {
    every j in 0..i { result[j].prefix != result[i].prefix }
  }

  claim every entry in result { (entry.address is none) == (entry.state == :failed) }
  claim every entry in result {
    not entry.valid.is_over() and not entry.preferred.exceeds(entry.valid)
  }

  claim every entry in result {
    if entry.address is some(address) {
      address.prefix == entry.prefix and @identity.addresses(entry.prefix).has(address.bits)
    }
  }

  @slots.map(slot => slot.entry())
}

// Takes an ICMPv6 Router Advertisement, whose checksum, hop limit and sender the caller has
// checked. Returns an outcome for each of its prefix options, in order.
pub fn AddressTable.receive(edit self, message: [u8]) -> List<Outcome> fails BadAdvertisement {
  claim succeeds == is_well_formed(message)
  claim if fails { identical(self, old self) }
  claim spares(old @slots, @slots)
  claim keeps_to(@limit, old @slots, @slots)
  claim @identity == old @identity and identical(@counters, old @counters) and @limit == old @limit
  claim every at in old @slots.size..@slots.size {
    @slots[at].address_bits() == @remembered_address(@slots[at].prefix)
  }

  // The whole message is read first, so that a bad option at its end changes nothing.
  options = prefix_options(message)
  var outcomes = List<Outcome>()
  for option in options {
    outcomes.push(match option {
      :usable(offer) => @take_offer(offer)
      :unusable(reason) => :ignored(reason)
    })
  }

  outcomes
}

// Counts the lifetimes down by the seconds that have passed since the last call, and drops the
// prefixes that are no longer valid.
pub fn AddressTable.elapse(edit self, seconds: u64) {
  claim every slot in @slots { (old self).lists(slot.prefix) }

  @slots = @slots.map(slot => slot.after(seconds)).filter(slot => not slot.valid.is_over())
}

// Records that an address passed duplicate address detection. Its prefix will start at this address
// whenever it returns, so store what `save` gives before you use it.
pub fn AddressTable.report_passed(edit self, address: Address) fails NotHeld {
  claim succeeds == (old self).holds(address)
  claim if fails { identical(self, old self) }
  claim if succeeds { @remembered_address(address.prefix) == some(address.bits) }
  claim every other: Prefix {
    if other.length == 64 and other != address.prefix {
      @remembered_address(other) == (old self).remembered_address(other)
    }
  }

  (at, held) = @locate(address)
  @slots[at].held = Held { ..held, has_passed: true }
  @counters.set(address.prefix, held.counter)
}

// Replaces an address that another host has, whatever its state, with the next counter's. If there
// isn't one, the prefix stays as failed.
pub fn AddressTable.report_duplicate(edit self, address: Address) -> Retry fails NotHeld {
  spec offered = (old @identity).addresses(address.prefix)

  claim succeeds == (old self).holds(address)
  claim if fails { identical(self, old self) }
  claim if succeeds {
    any counter in 0..offered.size {
      offered[counter] == address.bits and match result {
        :next(replacement) => offered.get(counter + 1) == some(replacement.bits)
          and replacement.prefix == address.prefix
          and @holds(replacement)
        :exhausted => counter == offered.size - 1 and not @holds(address)
      }
    }
  }

  (at, held) = @locate(address)
  next = hold(@identity, address.prefix, u64(held.counter) + 1)
  @slots[at].held = next
  if next is some(replacement) { :next(replacement.address) } else { :exhausted }
}

fn AddressTable.locate(self, address: Address) -> (Size, Held) fails NotHeld {
  for at, slot in @slots {
    if slot.held is some(held) and held.address == address { return (at, held) }
  }

  fail NotHeld { address }
}

fn AddressTable.take_offer(edit self, advertised: Offer) -> Outcome {
  claim spares(old @slots, @slots)
  claim keeps_to(@limit, old @slots, @slots)
  claim every at in old @slots.size..@slots.size {
    @slots[at].address_bits() == @remembered_address(@slots[at].prefix)
  }

  // Each lifetime is the advertised one or the limit, whichever is less, apart from the two hours.
  claim if result is not :ignored(_) {
    any at in 0..@slots.size {
      @slots[at].prefix == advertised.prefix
        and @slots[at].preferred.length() == min(advertised.preferred.length(), @limit.length())
        and @slots[at].valid.length() == max(
          min(advertised.valid.length(), @limit.length()),
          if result is :added { 0 } else { (old @slots)[at].valid.up_to_two_hours() },
        )
    }
  }

  // The offer is cut before the two-hour rule sees it. Otherwise a short limit would let any
  // advertisement take those two hours away. A limit is never 0, so the cut expires nothing.
  offer = advertised.cut_to(@limit)

  if @slots.find_where(slot => slot.prefix == offer.prefix) is some(at) {
    @slots[at].valid = refreshed_valid(@slots[at].valid, offer.valid)
    @slots[at].preferred = offer.preferred
    return :refreshed
  }

  if offer.valid.is_over() { return :ignored(:new_but_expired) }
  if @slots.size >= max_prefixes { return :ignored(:table_full) }
  @slots.push(new_slot(@identity, @counters, offer))
  :added
}

fn new_slot(identity: Identity, counters: Counters, offer: Offer) -> Slot {
  held = hold(identity, offer.prefix, counters.get(offer.prefix))
  Slot { prefix: offer.prefix, held, valid: offer.valid, preferred: offer.preferred }
}

// Returns a counter's address, or none if the attempts have run out.
fn hold(identity: Identity, prefix: Prefix, counter: u64) -> Held? {
  claim (result is none) == (counter >= identity.addresses(prefix).size)
  claim if result is some(held) {
    held.counter == counter and not held.has_passed and held.is_derived(identity, prefix)
  }

  address = identity.derive(prefix, counter) catch _ { return none }
  Held { address, counter: u8(counter), has_passed: false }
}

fn Slot.after(self, seconds: u64) -> Slot {
  Slot { ..self, valid: @valid.after(seconds), preferred: @preferred.after(seconds) }
}

fn Slot.entry(self) -> Entry {
  Entry {
    prefix: @prefix,
    address: @held?.address,
    state: @state(),
    valid: @valid,
    preferred: @preferred,
  }
}

fn Slot.state(self) -> State {
  held = @held else return :failed
  if not held.has_passed { return :tentative }
  if @preferred.is_over() { :deprecated } else { :preferred }
}

// The claims are written in terms of these definitions, which are never compiled.

spec fn Held.is_derived(self, identity: Identity, prefix: Prefix) -> Bool {
  @address.prefix == prefix and identity.addresses(prefix).get(@counter) == some(@address.bits)
}

spec fn Slot.address_bits(self) -> U128? { @held?.address.bits }

spec fn Slot.is_sound(self, identity: Identity) -> Bool {
  @prefix.length == 64
    and not @valid.is_over()
    and not @preferred.exceeds(@valid)
    and if @held is some(held) { held.is_derived(identity, @prefix) }
}

internal spec fn AddressTable.is_for(self, identity: Identity) -> Bool { @identity == identity }

internal spec fn AddressTable.holds(self, address: Address) -> Bool {
  any slot in @slots { slot.held is some(held) and held.address == address }
}

// The address for a prefix's remembered counter, which it would get if it were added now.
internal spec fn AddressTable.remembered_address(self, prefix: Prefix) -> U128? {
  @identity.addresses(prefix).get(@counters.get(prefix))
}

internal spec fn AddressTable.lists(self, prefix: Prefix) -> Bool {
  any slot in @slots { slot.prefix == prefix }
}

// Whether a prefix has this address, if it's listed at all.
internal spec fn AddressTable.is_unlisted_or_has(self, prefix: Prefix, bits: U128?) -> Bool {
  every slot in @slots {
    if slot.prefix == prefix { slot.address_bits() == bits }
  }
}

// Whether each prefix still has its place, its address and its two hours.
spec fn spares(before: [Slot], after: [Slot]) -> Bool {
  before.size <= after.size and every at in 0..before.size {
    after[at].prefix == before[at].prefix
      and after[at].held == before[at].held
      and after[at].valid.up_to_two_hours() >= before[at].valid.up_to_two_hours()
  }
}

// Whether no lifetime was raised above the limit, and no prefix was added with a longer one.
spec fn keeps_to(limit: Lifetime, before: [Slot], after: [Slot]) -> Bool {
  every at in 0..after.size {
    // A refresh has to leave two hours, so it may shorten a valid lifetime and still leave it above
    // the limit. A preferred one has no such floor, so it's only above if it wasn't touched.
    (after[at].valid.length() <= limit.length()
        or (at < before.size and after[at].valid.length() <= before[at].valid.length()))
      and (after[at].preferred.length() <= limit.length()
        or (at < before.size and after[at].preferred == before[at].preferred))
  }
}

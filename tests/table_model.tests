// Compares the address table with a slow version that follows README.md and NOTES.md.

import random
import stableiid { AddressTable, BadLimit, Lifetime, NotHeld, Outcome, Prefix, State }
import ./fixtures { address_for, link_local, new_table, restored }
import ./messages { forever, message, option }

// The model keeps lifetimes as plain numbers, and forever is larger than any other.
const endless = 1 << 40
const lifetimes: List<u32> = [0, 1, 60, 7199, 7200, 7201, 86400, 0xffff_fffe, forever]

data Row { prefix: Text, counter: Int, has_passed: Bool, valid: Int, preferred: Int }
data Model { rows: List<Row>, passed: Map<Text, Int>, limit: Int = endless }
data Offer { prefix: Text, valid: u32, preferred: u32 }

fn Model.add(edit self, prefix: Str, valid: Int, preferred: Int) {
  counter = @passed.get(prefix) else 0
  @rows.push(Row { prefix, counter, has_passed: false, valid, preferred })
}

fn Model.restart(edit self) {
  @rows.clear()
  @limit = endless
  @add(link_local, endless, endless)
}

fn Model.offer(edit self, offer: Offer) -> Outcome {
  valid = if offer.valid == forever { endless } else { Int(offer.valid) }
  preferred = if offer.preferred == forever { endless } else { Int(offer.preferred) }
  if offer.prefix == link_local { return :ignored(:link_local_or_multicast) }
  if preferred > valid { return :ignored(:preferred_exceeds_valid) }
  for edit row in @rows {
    if row.prefix != offer.prefix { continue }
    spared = min(7200, row.valid)
    row.preferred = min(preferred, @limit)
    row.valid = if valid > 7200 or valid > row.valid { valid } else { spared }

    // Where the limit and rule 8 in NOTES.md clash, the rule wins.
    if row.valid > @limit { row.valid = max(@limit, spared) }
    return :refreshed
  }

  if valid == 0 { return :ignored(:new_but_expired) }
  if @rows.size == 16 { return :ignored(:table_full) }
  @add(offer.prefix, min(valid, @limit), min(preferred, @limit))
  :added
}

fn Model.elapse(edit self, seconds: Int) {
  for edit row in @rows {
    if row.valid != endless { row.valid = max(row.valid - seconds, 0) }
    if row.preferred != endless { row.preferred = max(row.preferred - seconds, 0) }
  }

  @rows.retain(row => row.valid > 0)
}

fn lifetime_of(seconds: Int) -> Lifetime {
  if seconds == endless { :forever } else { :seconds(u32(seconds)) }
}

table state_of(has_failed: Bool, has_passed: Bool, has_preferred_left: Bool) -> State {
  true  | _     | _     => :failed
  false | false | _     => :tentative
  false | true  | true  => :preferred
  false | true  | false => :deprecated
}

fn Row.entry(self) -> stableiid.Entry {
  stableiid.Entry {
    prefix: Prefix.parse(@prefix),
    address: if @counter < 256 { address_for(@prefix, @counter) } else { none },
    state: state_of(@counter == 256, @has_passed, @preferred > 0),
    valid: lifetime_of(@valid),
    preferred: lifetime_of(@preferred),
  }
}

fn any_lifetime(edit rng: random.Rng) -> u32 { lifetimes[rng.below(lifetimes.size)] }

fn any_offer(edit rng: random.Rng, prefixes: Int) -> Offer {
  n = rng.below(prefixes + 1)
  prefix: Text = if n == 0 { link_local } else { "fd00:{n}::/64" }
  Offer { prefix, valid: any_lifetime(edit rng), preferred: any_lifetime(edit rng) }
}

// Reports on a row's address, or on a neighboring counter's, which the table doesn't hold.
fn report(edit real: AddressTable, edit model: Model, edit rng: random.Rng) {
  edit row = model.rows[rng.below(model.rows.size)]
  if row.counter == 256 or rng.below(8) == 0 {
    other = address_for(row.prefix, if row.counter == 0 { 1 } else { row.counter - 1 })
    expect real.report_passed(other) fails NotHeld { .. }
    expect real.report_duplicate(other) fails NotHeld { .. }
  } else if rng.below(2) == 0 {
    real.report_passed(address_for(row.prefix, row.counter))
    row.has_passed = true
    model.passed[row.prefix] = row.counter
  } else {
    collisions = if rng.below(20) == 0 { 256 - row.counter } else { 1 }
    for _ in 0..collisions {
      retry = real.report_duplicate(address_for(row.prefix, row.counter))
      row.counter += 1
      row.has_passed = false
      expect retry
        == if row.counter == 256 { :exhausted } else { :next(address_for(row.prefix, row.counter)) }
    }
  }
}

// Lifts the limit, or sets it to one of the lifetimes, of which the first and last are refused.
fn change_limit(edit real: AddressTable, edit model: Model, edit rng: random.Rng) {
  seconds = Int(any_lifetime(edit rng))
  if rng.below(4) == 0 {
    real.lift_limit()
    model.limit = endless
  } else if 1 <= seconds <= 4294967294 {
    real.set_limit(seconds)
    model.limit = seconds
  } else {
    expect real.set_limit(seconds) fails BadLimit { .. }
  }
}

// Three prefixes meet each other often, and forty fill the table.
fn compare_on_a_run(seed: u64, is_crowded: Bool, sets_limits: Bool) {
  var rng = random.new(seed), model = Model { rows: [], passed: Map() }
  var real = new_table()
  model.restart()
  for _ in 0..80 {
    match rng.below(if sets_limits { 13 } else { 10 }) {
      0..=2 => {
        count = rng.below(if is_crowded { 30 } else { 4 })
        offers = List.filled_by(count, _ => any_offer(edit rng, if is_crowded { 40 } else { 3 }))
        options = offers.map(offer => option(offer.prefix, offer.valid, offer.preferred))
        expect real.receive(message(options)) == offers.map(offer => model.offer(offer))
      }
      3..=4 => {
        seconds = any_lifetime(edit rng)
        real.elapse(seconds)
        model.elapse(seconds)
      }
      5 => {
        real = restored(real.save())
        model.restart()
      }
      6..=9 => report(edit real, edit model, edit rng)
      else => change_limit(edit real, edit model, edit rng)
    }

    expect real.entries() == model.rows.map(row => row.entry())
  }
}

test "the table agrees with the model" (seed: u64, is_crowded: Bool) {
  set_time_limit(120s)
  compare_on_a_run(seed, is_crowded, sets_limits: false)
}

test "the table agrees with the model as its limit changes" (seed: u64, is_crowded: Bool) {
  set_time_limit(120s)
  compare_on_a_run(seed, is_crowded, sets_limits: true)
}

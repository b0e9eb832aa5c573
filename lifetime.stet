// How long an address may still be used, and how time and routers change that.

// Routers aren't authenticated, so none may cut a valid lifetime below this (RFC 4862, 5.5.3).
const two_hours: u32 = 7200

pub type Lifetime = seconds(u32) | forever

pub Lifetime is Shown {
  fn text(self) -> Text {
    match self {
      :seconds(left) => "{left}"
      :forever => "forever"
    }
  }
}

// Reads one of an advertisement's lifetimes, where all ones means forever.
internal fn Lifetime.from_wire(field: u32) -> Lifetime {
  if field == 0xffff_ffff { :forever } else { :seconds(field) }
}

internal fn Lifetime.is_over(self) -> Bool {
  claim result == (@length() == 0)

  self is :seconds(0)
}

internal fn Lifetime.exceeds(self, other: Lifetime) -> Bool {
  claim result == (@length() > other.length())

  match (self, other) {
    (_, :forever) => false
    (:forever, :seconds(_)) => true
    (:seconds(mine), :seconds(theirs)) => mine > theirs
  }
}

internal fn Lifetime.cut_to(self, limit: Lifetime) -> Lifetime {
  if @exceeds(limit) { limit } else { self }
}

// Returns what's left once this many seconds have passed.
internal fn Lifetime.after(self, elapsed: u64) -> Lifetime {
  match self {
    :seconds(left) if elapsed < left => :seconds(left - u32(elapsed))
    :seconds(_) => :seconds(0)
    :forever => :forever
  }
}

// Returns an address's valid lifetime once a router has advertised its prefix again.
internal fn refreshed_valid(left: Lifetime, advertised: Lifetime) -> Lifetime {
  claim result.up_to_two_hours() >= left.up_to_two_hours()
  claim not advertised.exceeds(result)

  floor = Lifetime.seconds(two_hours)
  if advertised.exceeds(floor) or advertised.exceeds(left) { return advertised }
  if left.exceeds(floor) { floor } else { left }
}

// The seconds that are left, where forever is more than a router can count.
pub spec fn Lifetime.length(self) -> Int {
  if self is :seconds(left) { left } else { 1 << 32 }
}

// Two hours or what's left, whichever is less.
pub spec fn Lifetime.up_to_two_hours(self) -> Int { min(@length(), 2 * 60 * 60) }

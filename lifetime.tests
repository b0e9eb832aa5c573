test "only all ones means forever" {
  expect "{Lifetime.from_wire(0xffff_ffff)}" == "forever"
  expect "{Lifetime.from_wire(0xffff_fffe)}" == "4294967294"
  expect Lifetime.from_wire(0).is_over()
  expect not Lifetime.from_wire(1).is_over() and not Lifetime.forever.is_over()
}

test "a lifetime counts down to 0, unless it's forever" {
  expect Lifetime.seconds(10).after(0) == :seconds(10)
  expect Lifetime.seconds(10).after(9) == :seconds(1)
  expect Lifetime.seconds(10).after(each(u64(10), 11, 1 << 32, u64.max_value())) == :seconds(0)
  expect Lifetime.forever.after(each(u64(1), 0xffff_ffff, u64.max_value())) == :forever
}

// Each row has what's left, and then what's advertised.
test refreshed_valid {
  :seconds(86400), :seconds(7201) => :seconds(7201)
  :seconds(86400), :seconds(7199) => :seconds(7200)
  :seconds(7201), :seconds(0)     => :seconds(7200)
  :seconds(7000), :seconds(60)    => :seconds(7000)
  :seconds(7000), :seconds(7001)  => :seconds(7001)
  :seconds(1), :seconds(0)        => :seconds(1)
  :seconds(1), :forever           => :forever
  :forever, :seconds(0)           => :seconds(7200)
  :forever, :seconds(7201)        => :seconds(7201)
  :forever, :forever              => :forever
}

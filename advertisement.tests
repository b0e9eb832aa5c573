import ./tests/fixtures { p }
import ./tests/messages { forever, message, option }

fn verdicts(bytes: [u8]) -> List<Text> {
  prefix_options(bytes).map(found => match found {
    :usable(offer) => "{offer.prefix} {offer.valid}/{offer.preferred}"
    :unusable(reason) => "{reason.name}"
  })
}

fn verdict(prefix: Str, valid: u32, preferred: u32, flags: u8) -> Text {
  verdicts(message([option(prefix, valid, preferred, flags)])).join(", ")
}

test verdict {
  p, 86400, 14400, 0x40                => "2001:db8:1:2::/64 86400/14400"
  p, 0, 0, 0xff                        => "2001:db8:1:2::/64 0/0"
  "fd00::1/64", forever, forever, 0x40 => "fd00::/64 forever/forever"
  "fe7f:ffff::/64", 9, 9, 0x40         => "fe7f:ffff::/64 9/9"
  "fec0::/64", 9, 9, 0x40              => "fec0::/64 9/9"
  "feff::/64", 9, 9, 0x40              => "feff::/64 9/9"
  "fe80::/63", 9, 10, 0xbf             => "not_autonomous"
  "fe80::/63", 9, 10, 0x40             => "not_a_64"
  "2001:db8::/65", 9, 9, 0x40          => "not_a_64"
  "2001:db8::/192", 9, 9, 0x40         => "not_a_64"
  "fe80::/64", 9, 10, 0x40             => "link_local_or_multicast"
  "febf:ffff::/64", 9, 9, 0x40         => "link_local_or_multicast"
  "ff00::/64", 9, 9, 0x40              => "link_local_or_multicast"
  "ffff:ffff::/64", 9, 9, 0x40         => "link_local_or_multicast"
  p, 9, 10, 0x40                       => "preferred_exceeds_valid"
  p, 0xffff_fffe, forever, 0x40        => "preferred_exceeds_valid"
}

test "a prefix option of another size is ignored, and those after it are read" {
  units = each(1, 3, 5, 32, 255)
  odd = concat([[3, u8(units)], List.filled(8 * units - 2, u8(0))])
  expect verdicts(message([odd, option(p)])) == ["wrong_size", "{p} 86400/14400"]
}

test "other options are skipped, even if they hold what looks like a prefix" {
  other = concat([[25, 5, 0, 0, 0, 0, 0, 0], option("fd00::/64")])
  expect verdicts(message([other, option(p), other])) == ["{p} 86400/14400"]
  expect verdicts(message([])).is_empty()
}

test "a short or wrong header is refused" {
  expect prefix_options(message([])[..each(0..16)]) fails :bad_header

  var wrong = message([option(p)])
  wrong[each(0, 1)] ^= 1
  expect prefix_options(wrong) fails :bad_header
  expect "{BadAdvertisement.bad_header}"
    == "that doesn't begin with a router advertisement's header"
}

test "an option that's cut short is refused" {
  expect prefix_options(message([option(p), option(p)])[..each(49..80)]) fails :bad_option(48)
}

test "an option of size zero is refused, whatever its type" {
  expect prefix_options(message([
    [each(u8(0), 1, 3), 0, 0, 0, 0, 0, 0, 0],
    option(p),
  ])) fails :bad_option(16)
  expect "{BadAdvertisement.bad_option(16)}"
    == "the option at byte 16 has size zero, or runs past the end"
}

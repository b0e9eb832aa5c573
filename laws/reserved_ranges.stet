// README.md's four ranges of reserved identifiers on a /64, in plain numbers. The laws use these to
// check reserved.stet, so neither file may take its ranges from the other.

internal spec fn is_in_a_reserved_range(identifier: u64) -> Bool {
  identifier == 0
    or identifier >= 0xffff_ffff_ffff_ff80
    or 0xfdff_ffff_ffff_ff80 <= identifier <= 0xfdff_ffff_ffff_ffff
    or 0x0200_5eff_fe00_0000 <= identifier <= 0x0200_5eff_feff_ffff
}

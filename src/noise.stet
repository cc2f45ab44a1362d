// Random-looking numbers that depend only on a seed and a position, so no state is kept between
// rows.

// Returns a number from 0 to 2^32 - 1.
pub inline fn hash(seed: Int, x: Int, y: Int) -> u32 {
  var bits = (u64.wrap(seed) *% 0x9e37_79b9_7f4a_7c15)
    +% (u64.wrap(x) *% 0xd1b5_4a32_d192_ed03)
    +% (u64.wrap(y) *% 0xaef1_7502_108e_f2d9)
  bits = (bits ^ (bits >> 30)) *% 0xbf58_476d_1ce4_e5b9
  bits = (bits ^ (bits >> 27)) *% 0x94d0_49bb_1331_11eb
  u32(bits >> 32)
}

// Random-looking numbers that depend only on a seed and a position, so no state is kept between
// rows.

import ./paint { Share, blend, whole }

// Returns a number from 0 to 2^32 - 1.
pub inline fn hash(seed: Int, x: Int, y: Int) -> u32 {
  var bits = (u64.wrap(seed) *% 0x9e37_79b9_7f4a_7c15)
    +% (u64.wrap(x) *% 0xd1b5_4a32_d192_ed03)
    +% (u64.wrap(y) *% 0xaef1_7502_108e_f2d9)
  bits = (bits ^ (bits >> 30)) *% 0xbf58_476d_1ce4_e5b9
  bits = (bits ^ (bits >> 27)) *% 0x94d0_49bb_1331_11eb
  u32(bits >> 32)
}

pub inline fn speckle(seed: Int, x: Int, y: Int) -> Share { hash(seed, x, y) >> 24 }

// Noise that changes smoothly, with a new value every 256 steps in each direction.
pub fn clouds(seed: Int, x: Int, y: Int) -> Share {
  (column, row) = (x >> 8, y >> 8)
  across = eased(x & 255)
  upper = blend(speckle(seed, column, row), speckle(seed, column + 1, row), across)
  lower = blend(speckle(seed, column, row + 1), speckle(seed, column + 1, row + 1), across)
  blend(upper, lower, eased(y & 255))
}

fn eased(share: Share) -> Share { share * share * (3 * whole - 2 * share) / (whole * whole) }

test "clouds have no sharp edges" (seed: u32, x: i32, y: i32) {
  here = clouds(seed, x, y)
  expect (clouds(seed, Int(x) + 1, y) - here).abs() <= 3
  expect (clouds(seed, x, Int(y) + 1) - here).abs() <= 3
}

// Shapes for the tests to draw.

pub type Slant = Int where -6 <= it <= 6
pub type Extent = Int where 0 <= it <= 6
pub type Shift = Int where -70 <= it <= 70

// An edge and a stripe have any direction. A box and a disc have at least four pixels.
pub type Shape =
  | edge(Slant, Slant, Shift)
  | box(Extent, Extent)
  | disc(Extent, Bool, Bool)
  | stripe(Slant, Slant, Extent)

// A fine stripe can be one pixel thick, and a bold one has two or more. A fine disc is up to 7
// pixels across, and a bold one up to 13.
pub type Weight = fine | bold

pub fn Shape.covers(self, weight: Weight, x: Int, y: Int) -> Bool {
  match self {
    :edge(a, b, shift) => a * x + b * y > shift
    :box(wider, taller) => 0 <= x < 2 + wider and 0 <= y < 2 + taller
    :disc(size, is_between_columns, is_between_rows) => {
      (right, down) = (2 * x - Int(is_between_columns), 2 * y - Int(is_between_rows))
      most = if weight == :fine { 5 + size * size } else { max(4 * size * size, 8) }
      right * right + down * down <= most
    }
    :stripe(a, b, extra) => {
      thickness = if weight == :fine { 1 } else { 2 }
      0 <= a * x + b * y < thickness * max(a.abs(), b.abs()) + 2 * extra
    }
  }
}

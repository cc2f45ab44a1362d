// Densities in threes: a pixel's red, green and blue, or else three photosites in a row.
import ./density { Density }
import ./model { Three }
import ./strip { Lane, Lanes, Phase, Row, beside, lanes, near }

pub spec fn exact(three: [Density; 3]) -> Three { Three { a: three[0], b: three[1], c: three[2] } }

pub inline fn least(three: [Density; 3]) -> Density { min(min(three[0], three[1]), three[2]) }

pub inline fn greatest(three: [Density; 3]) -> Density { max(max(three[0], three[1]), three[2]) }

// The photosites of one phase, and those that touch them in their row.
pub data Threes { left: Lanes<Density>, middle: Lanes<Density>, right: Lanes<Density> }

pub spec fn three_at(row: Row<Density>, phase: Phase, k: Lane) -> Three {
  opaque
  Three { a: near(row, phase, k, -1), b: row[phase][k], c: near(row, phase, k, 1) }
}

pub inline fn Threes.new(row: Row<Density>, phase: Phase) -> Threes {
  claim every k in 0..lanes { exact(result.at(k)) == three_at(row, phase, k) }

  Threes { left: beside(row, phase, -1), middle: row[phase], right: beside(row, phase, 1) }
}

pub inline fn Threes.at(self, k: Lane) -> [Density; 3] { [@left[k], @middle[k], @right[k]] }

// A *pit* is a red or blue photosite that's far below all eight that touch it. It's in a strong
// colour, and not in a dark line, so its pixel's green shouldn't be dragged down with it. This
// brightens such pixels, by changing their colour differences before they're composed.
//
// It only takes away the worst dark dots, but unlike src/rims.stet, it works beside dark detail.
import ./density { Density, stop }
import ./difference { Difference, Differences, neutral }
import ./model { Three }
import ./strip { Lane, Pair, Phase, Row, lanes, phases }
import ./threes { Threes, exact, least, three_at }

// A pit is further than this below the darkest photosite that touches it.
const pit_depth = 3 * stop

// Its green may be this far below that photosite, before it's brought up to it.
const green_slack = stop / 2

pub spec fn brightened_among(difference: Int, above: Three, here: Three, below: Three) -> Int {
  model.pit_difference(
    difference,
    here.b,
    min(min(above.least(), below.least()), min(here.a, here.c)),
  )
}

// The difference for the red or blue photosite in the middle of a square. A lower one gives its
// pixel more green.
inline fn pit_difference(
  difference: Difference,
  above: [Density; 3],
  here: [Density; 3],
  below: [Density; 3],
) -> Difference {
  claim result == brightened_among(difference, exact(above), exact(here), exact(below))

  floor = min(min(least(above), least(below)), min(here[0], here[2]))
  most = u16(neutral + here[1] - floor)
  if (here[1] + pit_depth < floor) & (difference > most + green_slack) { most } else { difference }
}

pub spec fn brightened_at(
  before: Row<Difference>,
  rows: [Row<Density>; 3],
  phase: Phase,
  k: Lane,
) -> Int {
  opaque
  brightened_among(
    before[phase][k],
    three_at(rows[0], phase, k),
    three_at(rows[1], phase, k),
    three_at(rows[2], phase, k),
  )
}

// Every other phase is done, from `first` up to `end`. The rest are as they were `before`.
pub spec fn are_brightened(
  out: Row<Difference>,
  before: Row<Difference>,
  rows: [Row<Density>; 3],
  first: Int,
  end: Int,
) -> Bool {
  every phase in 0..phases {
    every k in 0..lanes {
      out[phase][k]
        == if phase % 2 == first and phase < end {
          brightened_at(before, rows, phase, k)
        } else {
          before[phase][k]
        }
    }
  }
}

// Brightens the pits of a row's own colour, whose photosites are in every other phase from `first`.
inline fn brighten_row(
  above: Row<Density>,
  here: Row<Density>,
  below: Row<Density>,
  first: Size,
  edit row: Row<Difference>,
) {
  proved require first < 2
  claim are_brightened(row, old row, [above, here, below], first, phases)

  spec rows = [above, here, below]
  for tile in 0..phases / 2 {
    invariant are_brightened(row, old row, rows, first, 2 * tile)

    phase = 2 * tile + first
    (a, b, c) = (Threes(above, phase), Threes(here, phase), Threes(below, phase))
    var differences = copy row[phase]
    for k in 0..lanes {
      invariant every j in 0..k { differences[j] == brightened_at(old row, rows, phase, j) }

      differences[k] = pit_difference(row[phase][k], a.at(k), b.at(k), c.at(k))
    }

    row[phase] = differences
  }
}

pub spec fn has_brightened(
  out: Differences,
  before: Differences,
  above: Pair<Density>,
  here: Pair<Density>,
  below: Pair<Density>,
) -> Bool {
  are_brightened(out.red[1], before.red[1], [here[0], here[1], below[0]], 0, phases)
    and are_brightened(out.blue[0], before.blue[0], [above[1], here[0], here[1]], 1, phases)
    and out.red[0] == before.red[0]
    and out.blue[1] == before.blue[1]
}

// Brightens the pits in the middle row of tiles.
pub simd fn brighten(
  above: Pair<Density>,
  here: Pair<Density>,
  below: Pair<Density>,
  edit differences: Differences,
) {
  claim has_brightened(differences, old differences, above, here, below)

  brighten_row(here[0], here[1], below[0], 0, edit differences.red[1])
  brighten_row(above[1], here[0], here[1], 1, edit differences.blue[0])
}

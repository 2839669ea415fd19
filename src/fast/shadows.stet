// The fast twin of the shadows in plain/wind.stet. A row of sails takes just what `shelter` says.

import cpu/simd512
import ../geometry { half_turn, unit }
import ../plain/wind { cell_size, cells_across, cells_along }
import ./hulls { Airs, Hulls }
import ./rows {
  Lane, Lanes, Pair, Words, direction_of, dot, half_of, heading_of, is_among, lanes_where,
  magnitude, pair, word_at, words_of,
}

// The directions along and across each sail's shadow.
pub type Sails<n> { along: [Pair; n] = [0; n], across: [Pair; n] = [0; n] }

pub fn Sails.new() -> Sails<n> { Sails<n> {} }

pub simd fn Sails.trim(edit self, hulls: Hulls<n>) {
  simd512.enable()
  for k in 0..n {
    downwind = direction_of(heading_of(hulls.heading[k] + hulls.vane[k] + i32(half_turn)))
    (@along[k], @across[k]) = (pair(downwind.x, downwind.y), pair(-downwind.y, downwind.x))
  }
}

type Depth = i32 where 0 <= it < unit

// The deepest shadow that each boat is in.
pub type Shade<n> { taken: [Depth; n] = [0; n] }

pub fn Shade.new() -> Shade<n> { Shade<n> {} }

// The nearer half of the shadow is in the words' low halves.
const cells: Words = words_of(at => {
  (along, across) = (at / cells_across, at % cells_across)
  (Int(wind.shadows[along + cells_along / 2][across]) << 16) + wind.shadows[along][across]
})

const cell = i32(unit * cell_size)
const cell_bits = cell.trailing_zeros()

// Which way a row of offsets runs.
pub type Sense = from_sail | to_sail

// Casts one shadow toward each boat in `among`, from the lane of `sails` that `pick` gives.
pub inline fn Shade.add(
  edit self,
  among: Lanes,
  offsets: [Pair; n],
  sense: Sense,
  sails: Sails<n>,
  pick: fn(Lane) -> Lane,
) {
  var along = [i32(0); n], across = [i32(0); n]
  for k in 0..n {
    distance = dot(offsets[k], sails.along[pick(k)])
    along[k] = if sense is :from_sail { distance } else { -distance }
    across[k] = magnitude(dot(offsets[k], sails.across[pick(k)]))
  }

  shaded = among & lanes_where<n>(
    k => (0 < along[k]) & (along[k] < cells_along * cell) & (across[k] < cells_across * cell)
  )
  if shaded == 0 { return }

  for k in 0..n {
    at = (along[k] >> cell_bits) * cells_across + (across[k] >> cell_bits)
    depth = half_of(word_at(cells, at), at & 128 != 0)
    @taken[k] = if is_among(k, shaded) { max(@taken[k], depth) } else { @taken[k] }
  }
}

// Returns what's left of the boats' winds.
pub inline fn Shade.sheltered(self, airs: Airs<n>) -> Airs<n> {
  var left = Airs<n> {}
  for k in 0..n {
    left.x[k] = airs.x[k] * (unit - @taken[k]) / unit
    left.y[k] = airs.y[k] * (unit - @taken[k]) / unit
  }

  left
}

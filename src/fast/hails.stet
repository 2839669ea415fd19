// The fast twin of the hails in plain/umpire.stet, which tell a program whom to keep clear of.

import ./judges { Encounters, other_keeps_clear, own_keeps_clear }
import ./rows { Lane, Pair, choose, dot }

// For each boat, the nearest one that it has to keep clear of.
pub type Hails<n> {
  distance_squared: [i32; n] = [i32.max_value(); n],

  // Its offset, with y's sign bit flipped, so that these are in order of x and then of y.
  key: [i32; n] = [y_sign; n],
}

const y_sign = 0x8000

pub fn Hails.new() -> Hails<n> { Hails<n> {} }

pub inline fn Hails.is_hailed(self, lane: Lane) -> Bool {
  @distance_squared[lane] != i32.max_value()
}

pub inline fn Hails.offset(self, lane: Lane) -> (i32, i32) {
  (@key[lane] >> 16, (@key[lane] & 0xffff) - y_sign)
}

// Hails each pair's own boat, if it has to keep clear.
pub inline fn Hails.hail_own(edit self, encounters: Encounters<n>, offsets: [Pair; n]) {
  for k in 0..n {
    must_yield = own_keeps_clear(encounters[k])
    @keep_nearest(k, must_yield, dot(offsets[k], offsets[k]), offsets[k] ^ y_sign)
  }
}

// Hails each pair's other boat, which has to be in the same lane, if it has to keep clear.
pub inline fn Hails.hail_other(edit self, encounters: Encounters<n>, offsets: [Pair; n]) {
  for k in 0..n {
    // Negating a key negates both of its halves, and moves the result by a constant.
    key = 0x1_0000 - (offsets[k] ^ y_sign)
    must_yield = other_keeps_clear(encounters[k])
    @keep_nearest(k, must_yield, dot(offsets[k], offsets[k]), key)
  }
}

inline fn Hails.keep_nearest(edit self, lane: Lane, must_yield: Bool, squared: i32, key: i32) {
  known = @distance_squared[lane]
  is_nearer = must_yield & ((squared < known) | ((squared == known) & (key < @key[lane])))
  @distance_squared[lane] = choose(is_nearer, squared, known)
  @key[lane] = choose(is_nearer, key, @key[lane])
}

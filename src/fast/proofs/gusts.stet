// Why the gusts, and their sums at a boat, stay in range.

part of gusts

spec fn Gusts.is_in_range(self, lane: Int) -> Bool {
  require 0 <= lane < n

  0 <= @radius_squared[lane] <= 30_000 * 30_000
    and @age[lane] <= @lifetime[lane] <= 600
    and has_drifted_to(@x[lane], @y[lane], @age[lane])
}

spec fn Gusts.are_in_range(self) -> Bool {
  every k in 0..n { @is_in_range(k) }
}

// The sums are of this many groups of gusts. The prover doesn't know that they're exact, so each
// group is allowed some rounding.
spec fn Blend.is_of(self, groups: Int) -> Bool {
  0 <= groups <= 16 and every k in 0..n {
    is_sum_of(groups, @x[k], @weight[k]) and is_sum_of(groups, @y[k], @weight[k])
  }
}

spec fn is_sum_of(groups: Int, sum: F64, weight: F64) -> Bool {
  opaque

  0 <= groups <= 16
    and 0.0 <= weight <= F64(groups) * 300_000.0
    and sum.abs() <= 6000.0 * weight + F64(groups)
}

proof fn one_more_group(groups: Int, sum: F64, weight: F64, more: i32, more_weight: i32) {
  require groups < 16, is_sum_of(groups, sum, weight)
  require 0 <= more_weight <= lanes * unit, Int(more).abs() <= max_peak * Int(more_weight)
  claim is_sum_of(groups + 1, sum + F64(more), weight + F64(more_weight))

  prove 0.0 <= F64(more_weight) <= 262_144.0
  prove F64(more).abs() <= 6000.0 * F64(more_weight) + 0.1
}

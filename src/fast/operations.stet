// The fast twin of the arithmetic and the conditions in plain/controller.stet, in forms that suit
// vector code.

import ../program { Operation }

// Returns the accumulator after an arithmetic operation or a load.
pub inline fn calculate(operation: Operation, a: u8, value: u8) -> u8 {
  match operation {
    :add => a +% value
    :sub => a -% value
    :scale => u8.wrap((i16(i8.wrap(a)) * i16(i8.wrap(value)) / 16).clamp(-128, 127))
    :mask => a & value
    :flip => a ^ value
    :min => u8.wrap(min(i8.wrap(a), i8.wrap(value)))
    :max => u8.wrap(max(i8.wrap(a), i8.wrap(value)))
    :gap => min(min(a -% value, value -% a), 127)
    else => value
  }
}

// Replaces each accumulator with the operation's result.
pub inline fn calculate_row<n>(operation: Operation, edit row: [u8; n], values: [u8; n]) {
  // The match is outside the loops, so that each one is a few vector instructions.
  match operation {
    :add => for k in 0..n { row[k] = calculate(:add, row[k], values[k]) }
    :sub => for k in 0..n { row[k] = calculate(:sub, row[k], values[k]) }
    :scale => for k in 0..n { row[k] = calculate(:scale, row[k], values[k]) }
    :mask => for k in 0..n { row[k] = calculate(:mask, row[k], values[k]) }
    :flip => for k in 0..n { row[k] = calculate(:flip, row[k], values[k]) }
    :min => for k in 0..n { row[k] = calculate(:min, row[k], values[k]) }
    :max => for k in 0..n { row[k] = calculate(:max, row[k], values[k]) }
    :gap => for k in 0..n { row[k] = calculate(:gap, row[k], values[k]) }
    else => row = values
  }
}

// The accumulators for which a jump is taken, which are always a range.
pub data Condition { lowest: u8, highest: u8 }

pub inline fn Condition.holds(self, accumulator: u8) -> Bool {
  accumulator -% @lowest <= @highest -% @lowest
}

pub table condition_of(operation: Operation) -> Condition {
  :jump_zero  => Condition { lowest: 0, highest: 0 }
  :jump_minus => Condition { lowest: 0x80, highest: 0xff }
  :jump_plus  => Condition { lowest: 0, highest: 0x7f }
  else        => Condition { lowest: 0, highest: 0xff }
}

pub fn is_jump(operation: Operation) -> Bool {
  operation is :jump | :jump_zero | :jump_minus | :jump_plus
}

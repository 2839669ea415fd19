// Works out which of a program's values can ever reach the helm.
//
// A value is live if it can affect the rudder, the winch or a jump. An instruction that only makes
// a value that isn't live still takes its cycle, but nothing else about it can be seen in a race.

import ../plain/panel { Register }
import ../program { Instruction, Program }

// The values that are live at some point in a program.
pub type Live { pub readonly accumulator: Bool = false, cells: [u64; 4] = [0; 4] }

const everything = Live { accumulator: true, cells: [u64.max_value(); 4] }

// A tick can end after any instruction, so the servos' orders are always live.
const orders = Live {}.with_cell(Register.rudder.address).with_cell(Register.winch.address)

pub fn Live.has(self, cell: u8) -> Bool { (@cells[cell >> 6] >> (cell & 63)) & 1 == 1 }

inline fn Live.with_cell(self, cell: u8) -> Live {
  var live = self
  for word in 0..4 { live.cells[word] |= bit_of(cell, word) }
  live
}

inline fn Live.without_cell(self, cell: u8) -> Live {
  var live = self
  for word in 0..4 { live.cells[word] &= ~bit_of(cell, word) | orders.cells[word] }
  live
}

inline fn bit_of(cell: u8, word: Int) -> u64 { u64(Int(cell >> 6 == word)) << (cell & 63) }

// A number that gets smaller whenever another value becomes live.
spec fn Live.room(self) -> Int {
  claim result >= 0

  Int(not @accumulator) + ~@cells[0] + ~@cells[1] + ~@cells[2] + ~@cells[3]
}

inline fn Live.union(self, other: Live) -> Live {
  claim result == self or result.room() < @room()

  var live = Live { accumulator: @accumulator | other.accumulator, cells: @cells }
  for word in 0..4 { live.cells[word] |= other.cells[word] }
  live
}

// It has an entry for each instruction, up to the `jump 0`s that fill the rest of the program.
pub type Liveness { entries: List<Live> } where entries.size > 0

pub fn Liveness.new(program: Program) -> Liveness {
  claim never panics
  claim terminates

  var liveness = Liveness { entries: List.filled(max(program.size, 1), orders) }
  loop {
    decreases liveness.entries.sum(live => live.room())

    spec room = liveness.entries.sum(live => live.room())
    var is_settled = true
    for at in reverse 0..program.size {
      invariant liveness.entries.sum(live => live.room()) + Int(not is_settled) <= room

      // Nothing that's live is ever dropped, so this has to settle.
      live = liveness.entries[at].union(liveness.needed_by(program.instructions[at], u8(at)))
      if live != liveness.entries[at] {
        liveness.entries[at] = live
        is_settled = false
      }
    }

    if is_settled { return liveness }
  }
}

// What's live when the counter is at this instruction.
pub inline fn Liveness.before(self, at: u8) -> Live {
  @entries[if at < @entries.size { at } else { 0 }]
}

// Whether a race would be the same if this instruction did nothing but take its cycle.
pub inline fn Liveness.is_idle(self, instruction: Instruction, at: u8) -> Bool {
  after = @before(at +% 1)
  match instruction.operation {
    :wait | :jump | :jump_zero | :jump_minus | :jump_plus => false
    :store => not instruction.reads_memory and not after.has(instruction.operand)
    :load | :fetch | :add | :sub | :scale | :mask | :flip | :min | :max | :gap =>
      not after.accumulator
  }
}

// What has to be live before an instruction, given what's known to be live after it.
inline fn Liveness.needed_by(self, instruction: Instruction, at: u8) -> Live {
  Instruction { operation, reads_memory, operand } = instruction
  after = @before(at +% 1)
  if operation is :wait or @is_idle(instruction, at) { return after }

  needed = match operation {
    :fetch => everything
    :jump | :jump_zero | :jump_minus | :jump_plus if reads_memory => everything
    :jump => @before(operand)
    :jump_zero | :jump_minus | :jump_plus => Live {
      ..after.union(@before(operand)),
      accumulator: true,
    }
    :store if not reads_memory => Live { ..after.without_cell(operand), accumulator: true }
    else => Live { ..after, accumulator: operation is not :load }
  }

  if reads_memory { needed.with_cell(operand) } else { needed }
}

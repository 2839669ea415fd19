// Turns a program into a few fused steps, each of which works out a byte and looks it up in a
// table.
//
// However long a run of arithmetic on constants is, it's a function of one byte. So
// `load [3]; add [4]; scale 8; sub 20; store 5; jump_minus 9` is one addition and one lookup.
//
// A tick can end in the middle of a step. That can only be noticed through the panel, so each step
// has at most one instruction that may touch it. The whole step is done in the tick that reaches
// that instruction, and any cycles that it overspends come out of the next.

part proofs/routine

import ../plain/panel { Register, is_instrument, is_order }
import ../program { Instruction, Operation, Program }
import ./liveness { Liveness }
import ./operations { Condition, calculate_row, condition_of, is_jump }

pub type Table = [u8; 256]

// A loop with no way out would otherwise be fused forever.
pub const longest_step = 64

pub type Cycles = i8 where 0 <= it <= longest_step

// A step does these things, in order.
pub data Step {
  start: u8,  // its first instruction

  loads: u8? = none,          // an address
  head: Instruction? = none,  // any instruction, but a wait or a computed jump ends the step here
  table: Size = 0,            // It replaces the accumulator. Table 0 leaves it as it is.
  stores: u8? = none,
  branch: Branch? = none,
  next: u8,

  cycles: Cycles = 0,
  lead: Cycles = 1,  // how many of those the tick has to have left, for the step to be done in it
}

pub data Branch { condition: Condition, target: u8 }

// The steps are in the program's order, and `next` and `target` are positions among them. If the
// program has a computed jump, there's a step for each of its 256 instructions.
pub type Routine { pub readonly steps: List<Step>, pub readonly tables: List<Table> }
  claim 1 <= @steps.size <= 256 and 1 <= @tables.size <= 257
  claim every step in @steps { step.is_sound() and step.fits(@steps.size, @tables.size) }

// It takes at least one cycle, and a wait or a computed jump is the last thing that it does.
pub spec fn Step.is_sound(self) -> Bool {
  1 <= @lead <= @cycles
    and (if @waits() { @lead == @cycles })
    and (if @waits() or @computes_a_jump() { @branch is none })
}

pub spec fn Step.waits(self) -> Bool { @head is some(head) and head.operation is :wait }
pub spec fn Step.computes_a_jump(self) -> Bool { @head is some(head) and is_jump(head.operation) }

// It only refers to steps and tables that there are.
pub spec fn Step.fits(self, steps: Int, tables: Int) -> Bool {
  @next < steps
    and @table < tables
    and (if @branch is some(branch) { branch.target < steps })
    and (if @computes_a_jump() { steps == 256 })
}

pub simd fn Routine.new(program: Program) -> Routine {
  // Every way through the steps is a way through the program, and takes the same cycles.
  claim result.steps[0].start == 0
  claim every step in result.steps { step.among(result.steps).is_run_of(program) }
  claim if result.steps.size == 256 {
    every at, step in result.steps { step.start == at }
  }

  claim never panics
  claim terminates

  liveness = Liveness(program)
  var tables: List<Table> = [identity], found = List<Step>()
  var is_start = [false; 256], starts: List<u8> = [0]
  while starts.pop() is some(start) {
    decreases (is_start.count(is_found => not is_found), starts.size)
    invariant found.size == is_start.count(is_found => is_found)
    invariant 1 <= tables.size <= found.size + 1 and starts.size <= 1 + 258 * found.size
    invariant is_start[0] or starts.has(0)
    invariant found.all_distinct(step => step.start)
    invariant every at: u8 { is_start[at] == has_start(found, at) }
    invariant every step in found { step.is_run_of(program) }
    invariant every step in found {
      (is_start[step.next] or starts.has(step.next))
        and if step.branch is some(branch) { is_start[branch.target] or starts.has(branch.target) }
    }

    invariant every step in found { step.is_sound() and step.table < tables.size }
    invariant if found.any(step => step.computes_a_jump()) {
      every at: u8 { is_start[at] or starts.has(at) }
    }

    if replace(edit is_start[start], true) { continue }

    (fused, table) = fuse(program, liveness, start)
    step = Step { ..fused, table: tables.find(table) else tables.size }
    if step.table == tables.size { tables.push(table) }
    found.push(step)

    starts.push(step.next)
    if step.branch is some(branch) { starts.push(branch.target) }
    if step.head is some(head) and is_jump(head.operation) {
      starts.extend(identity)
      prove every at: u8 { starts[starts.size - 256 + at] == at }
    }
  }

  Routine { steps: renumbered(found), tables }
}

// Whether anything that it does may depend on the byte at an address.
fn Routine.may_read(self, address: u8) -> Bool {
  @steps.any(step => {
    step.loads == address
      or (step.head is some(head)
        and (head.operation is :fetch or (head.reads_memory and head.operand == address)))
  })
}

pub fn Routine.heeds_hails(self) -> Bool {
  @may_read(Register.hail_bearing.address) or @may_read(Register.hail_range.address)
}

// Takes steps that refer to instructions, and makes them refer to each other.
fn renumbered(take found: List<Step>) -> List<Step> {
  require 1 <= found.size <= 256
  proved require found.all_distinct(step => step.start) and has_start(found, 0)
  proved require every step in found {
    has_start(found, step.next) and if step.branch is some(way) { has_start(found, way.target) }
  }

  claim result.size == old found.size
  claim every step in result {
    step.next < result.size
      and (if step.branch is some(branch) { branch.target < result.size })
      and (old found).has(step.among(result))
  }

  claim result[0].start == 0
  claim if result.size == 256 {
    every at, step in result { step.start == at }
  }

  found.sort_by(step => step.start)
  var positions = [u8(0); 256]
  prove every later in 0..found.size {
    every earlier in 0..later { found[earlier].start < found[later].start }
  }

  prove every at in 0..found.size { found[at].start >= at }
  prove every at in 0..found.size { found[found.size - 1 - at].start <= 255 - at }

  for position, step in found { positions[step.start] = u8(position) }

  prove every at: u8 {
    if has_start(old found, at) {
      positions[at] < found.size and found[positions[at]].start == at
    }
  }

  found.map(step => Step {
    ..step,
    branch: step.branch.map(branch => Branch { ..branch, target: positions[branch.target] }),
    next: positions[step.next],
  })
}

const identity: Table = counting()

fn counting() -> Table {
  claim every byte in 0..256 { result[byte] == byte }

  var bytes = [u8(0); 256]
  for byte in 0..256 { bytes[byte] = u8(byte) }
  bytes
}

// A step that's still growing. Its tables have an entry for each byte that its head could give.
data Draft {
  step: Step,
  accumulator: Table = identity,
  stored: Table = identity,
  touches_panel: Bool = false,
  has_ended: Bool = false,
}

// Returns the longest step that starts at an instruction, and its table.
inline fn fuse(program: Program, liveness: Liveness, start: u8) -> (Step, Table) {
  claim result.0.is_sound() and result.0.start == start and result.0.is_run_of(program)

  var draft = Draft { step: Step { start, next: start } }
  var best = draft.step, table = identity
  while draft.step.cycles < longest_step and not draft.has_ended {
    invariant if draft.step.cycles == 0 {
      draft.is_blank()
    } else {
      best.is_sound() and best.is_run_of(program)
    }

    invariant draft.step.next == reached(program, start, draft.step.cycles)
    invariant draft.has_ended or runs_straight(program, start, draft.step.cycles)
    invariant 1 <= draft.step.lead <= max(draft.step.cycles, 1)
    invariant draft.has_ended
      or (not draft.step.waits() and not draft.step.computes_a_jump() and draft.step.branch is none)

    at = draft.step.next
    instruction = program.instructions[at]
    if not liveness.is_idle(instruction, at) and not draft.absorb(instruction) { break }

    is_followed = instruction.operation is :jump and not instruction.reads_memory
    draft.step.next = if is_followed { instruction.operand } else { at +% 1 }
    draft.step.cycles += 1

    // A step has one table, so it can't end while two different values are needed.
    live = liveness.before(if draft.has_ended { at } else { draft.step.next })
    if draft.step.stores is some(cell) and not live.has(cell) { draft.step.stores = none }
    if draft.step.stores is none or draft.stored == draft.accumulator {
      (best, table) = (draft.step, draft.accumulator)
    } else if not live.accumulator {
      (best, table) = (draft.step, draft.stored)
    }
  }

  (best, table)
}

// Adds an instruction to the end of the step, or returns false if it doesn't fit. Any instruction
// fits a step that has done nothing yet.
inline fn Draft.absorb(edit self, instruction: Instruction) -> Bool {
  if may_touch_panel(instruction) {
    if replace(edit @touches_panel, true) { return false }
    @step.lead = @step.cycles + 1
  }

  Instruction { operation, reads_memory, operand } = instruction
  if operation is :wait or (is_jump(operation) and reads_memory) {
    @has_ended = true
    return @take_as_head(instruction)
  }

  match operation {
    :wait | :jump => {}
    :jump_zero | :jump_minus | :jump_plus => {
      @step.branch = Branch { condition: condition_of(operation), target: operand }
      @has_ended = true
    }
    :store if not reads_memory => {
      if @step.stores is some(cell) and cell != operand { return false }
      (@step.stores, @stored) = (operand, @accumulator)
    }
    :store | :fetch => return @take_as_head(instruction)
    :load | :add | :sub | :scale | :mask | :flip | :min | :max | :gap => {
      var values = identity
      if not reads_memory {
        values = [operand; 256]
      } else if @step.stores == operand {
        values = @stored
      } else if @can_load_again(operation) {
        (@step.loads, @step.head) = (operand, none)
      } else if @step.loads != operand or @step.head is not none {
        return @take_as_head(instruction)
      }

      calculate_row(operation, edit @accumulator, values)
    }
  }

  true
}

// A wait counts, since it matters which tick it's in.
fn may_touch_panel(instruction: Instruction) -> Bool {
  Instruction { operation, reads_memory, operand } = instruction
  match operation {
    :wait | :fetch => true
    :store => reads_memory or is_instrument(operand) or is_order(operand)
    else => reads_memory and is_instrument(operand)
  }
}

// Whether nothing would depend on the head's byte after this operation.
inline fn Draft.can_load_again(self, operation: Operation) -> Bool {
  @step.head?.operation != :store
    and (@step.stores is none or is_constant(@stored))
    and (operation is :load or is_constant(@accumulator))
}

inline fn is_constant(bytes: Table) -> Bool { bytes == [bytes[0]; 256] }

inline fn Draft.take_as_head(edit self, instruction: Instruction) -> Bool {
  if @step.head is not none or @step.stores is not none or @accumulator != identity { return false }
  @step.head = instruction
  true
}

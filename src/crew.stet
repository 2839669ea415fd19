// Runs the controllers of up to 16 boats in one race, each with a program of its own.
//
// The loop is limited by loads and jumps. So a step's parts are flags in one word, as a few tests
// of those are faster than a `match`, and steps that follow each other need no count of cycles.

import hint
import ./controller { Instruction, Program }
import ./operations { Condition, calculate, condition_of }
import ./routine { Routine, Step }
import ./rows { Lane, Lanes, for_each_lane, lanes }

// The boats' memories are interleaved, so that each instrument is one row of bytes. An extra row
// takes the results of steps that don't store them.
const nowhere = 256 * lanes

type Slot = u16 where it <= nowhere

fn row_of(address: u8) -> Slot { u16(address) * lanes }

const loads = 1
const adds = 2
const subtracts = 4
const scales = 8
const has_rare_head = 16
const has_head = adds | subtracts | scales | has_rare_head
const looks_up = 32
const branches = 64
const leaps = 128  // The next step isn't the one that's listed next.

// A time is a count of cycles from the first step, as if the program ran straight through. It's
// kept above the flags, so that it can be compared with a word that has them.
const cycle = 256
const any_flags = cycle - 1

// The step to go on to, and how much that moves the time.
data Leap { to: u8, shift: i32 }

// A Step, packed for the loop.
data Op {
  word: u32,  // the time at which it's done, and its flags
  left: Slot,
  right: Slot,
  destination: Slot,
  table: u16,
  condition: Condition,
  head: Instruction,
  taken: Leap,
  next: Leap,
}

data Member {
  ops: List<Op>,
  starts: List<i32>,  // each step's time, and then the last one's end
  tables: List<u8>,

  at: Size = 0,
  deadline: Int = any_flags,  // the time up to which it has been given cycles
  accumulator: u8 = 0,
}

pub type Crew { memory: [u8; nowhere + lanes] = [0; nowhere + lanes], members: List<Member> }
  where members.size <= lanes

pub fn Crew.new(programs: [Program]) -> Crew {
  require programs.size <= lanes

  Crew { members: programs.map(program => Member(Routine(program))) }
}

fn Member.new(routine: Routine) -> Member {
  var starts: List<i32> = [0], tables = List<u8>()
  for at, step in routine.steps { starts.push(starts[at] + i32(step.cycles) * cycle) }
  for table in routine.tables[1..] { tables.extend(table) }

  ops = List.filled_by(routine.steps.size, at => Op(routine.steps[at], at, starts))
  Member { ops, starts, tables }
}

fn Op.new(step: Step, at: Size, starts: [i32]) -> Op {
  var flags = match step.head?.operation {
    none => 0
    some(:add) => adds
    some(:sub) => subtracts
    some(:scale) => scales
    some(_) => has_rare_head
  }

  if step.loads is not none { flags |= loads }
  if step.table != 0 { flags |= looks_up }
  if step.branch is not none { flags |= branches }
  if step.next != at + 1 { flags |= leaps }

  head = step.head else Instruction { operation: :add, reads_memory: false, operand: 0 }
  target = step.branch?.target else 0
  Op {
    word: u32(starts[at] + Int(step.lead) * cycle + flags),
    left: row_of(step.loads else 0),
    right: row_of(head.operand),
    destination: step.stores.map(row_of) else nowhere,
    table: if step.table == 0 { 0 } else { u16((step.table - 1) * 256) },
    condition: step.branch?.condition else condition_of(:jump),
    head,
    taken: Leap { to: target, shift: starts[target] - starts[at + 1] },
    next: Leap { to: step.next, shift: starts[step.next] - starts[at + 1] },
  }
}

pub inline fn Crew.read(self, address: u8) -> [u8; lanes] {
  var bytes = [u8(0); lanes]
  for k in 0..lanes { bytes[k] = @memory[row_of(address) + k] }
  bytes
}

pub inline fn Crew.write(edit self, address: u8, bytes: [u8; lanes]) {
  for k in 0..lanes { @memory[row_of(address) + k] = bytes[k] }
}

pub inline fn Crew.cell(self, lane: Lane, address: u8) -> edit u8 {
  @memory[row_of(address) + lane]
}

// Runs some boats' controllers for a tick. They give the same orders as `Controller.run` would.
pub fn Crew.run(edit self, boats: Lanes, cycles: u16) {
  hint.no_inline()
  for_each_lane(boats, lane => @members[lane].run(edit @memory[lane..][..=nowhere], cycles))
}

// `scale` is the one common operation that's quicker to look up than to work out.
const products: List<u8> =
  List.filled_by(0x1_0000, pair => calculate(:scale, u8.wrap(pair), u8(pair >> 8)))

inline fn Member.run(edit self, edit memory: [u8], cycles: u16) {
  require memory.size == nowhere + 1

  var at = @at, deadline = @deadline + Int(cycles) * cycle, a = @accumulator
  loop {
    op = @ops[at]
    word = op.word
    if word > deadline { break }

    at += 1
    if word & loads != 0 {
      hint.cold_path()  // This keeps it a branch, so that the load doesn't wait for the old value.
      a = memory[op.left]
    }

    if word & has_head != 0 {
      value = memory[op.right]
      if word & scales != 0 {
        a = products[Int(value) * 256 + a]
      } else if word & adds != 0 {
        a +%= value
      } else if word & subtracts != 0 {
        a -%= value
      } else if op.head.operation is :wait {
        (at, deadline) = (op.next.to, @starts[op.next.to] + any_flags)
        break
      } else {
        match op.head.operation {
          :fetch =>
            a = memory[row_of(a +% if op.head.reads_memory { value } else { op.head.operand })]
          :store => memory[row_of(value)] = a
          :jump | :jump_zero | :jump_minus | :jump_plus => {
            if condition_of(op.head.operation).holds(a) {
              (at, deadline) = (value, deadline + (@starts[value] - @starts[at]))
              continue
            }
          }
          else => a = calculate(op.head.operation, a, value)
        }
      }
    }

    if word & looks_up != 0 { a = @tables[Int(op.table) + a] }
    memory[op.destination] = a
    if word & (branches | leaps) != 0 {
      if word & branches != 0 and op.condition.holds(a) {
        (at, deadline) = (op.taken.to, deadline + op.taken.shift)
      } else if word & leaps != 0 {
        (at, deadline) = (op.next.to, deadline + op.next.shift)
      }
    }
  }

  (@at, @deadline, @accumulator) = (at, deadline, a)
}

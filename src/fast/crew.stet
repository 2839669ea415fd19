// The fast twin of plain/controller.stet for one race. It runs the controllers of up to 16 boats,
// each with a program of its own.
//
// Most of a race's time is spent in this loop. So each common kind of step has code of its own, and
// steps that follow each other need no count of cycles.

part proofs/crew

import ../program { Program }
import ./account { Account, Log }
import ./operations { Condition, calculate, condition_of }
import ./routine { Branch, Routine, Step }
import ./rows { Lane, Lanes, for_each_lane, is_among, lanes }

// The boats' memories are interleaved, so that each instrument is one row of bytes. An extra row
// takes the results of steps that don't store them.
const nowhere = 256 * lanes

type Slot = u16 where it <= nowhere

fn row_of(address: u8) -> Slot { u16(address) * lanes }

// A common step's kind is a sum of these, with at most one of the three heads.
const loads = 1
const looks_up = 2
const adds = 4
const subtracts = 8
const scales = 12
const head_bits = 12
const may_leap = 16  // Otherwise the next step is the one that's listed next.
const waits = 32
const rare = 33

// A Step, packed for the loop. A time is a count of cycles from the first step, as if the program
// ran straight through, so a leap has to shift it.
data Op {
  due: i32,  // the time at which it's done
  kind: u8,
  left: Slot,
  right: Slot,
  destination: Slot,
  table: u16,
  condition: Condition,
  target: u8,
  target_shift: i16,
  next: u8,
  next_shift: i16,
  end: i16,
}

data Place {
  at: Size = 0,
  deadline: Int = 0,  // the time up to which it has been given cycles
  accumulator: u8 = 0,
}

type Member {
  ops: List<Op>,
  tables: List<u8>,  // all but the first, end to end
  place: Place = Place {},
  steps: List<Step>,
  starts: List<i16>,  // each step's time, and then the last one's end
  log: ProofOnly<Log> = proof_only(Log {}),
}
  claim @ops.size == @steps.size and is_timetable(@starts, @steps)
  claim every at, step in @steps {
    step.is_sound()
      and step.fits(@steps.size, @tables.size / 256 + 1)
      and @ops[at].packs(step, at, @starts)
  }

  claim @place.at < @steps.size
  claim -routine.longest_step < @place.deadline - @starts[@place.at] < @steps[@place.at].lead

pub type Crew {
  memory: [u8; nowhere + lanes] = [0; nowhere + lanes],
  members: List<Member>,
  pub readonly heeds_hails: Bool,
} where members.size <= lanes

pub spec fn Crew.size(self) -> Int { @members.size }

pub spec fn Crew.account(self, lane: Int) -> Account {
  require 0 <= lane < @size()

  @members[lane].account()
}

pub fn Crew.new(programs: [Program]) -> Crew {
  require programs.size <= lanes
  claim result.size() == programs.size
  claim every lane in 0..programs.size {
    result.account(lane).log == Log {} and result.account(lane).balance == 0
  }

  claim never panics
  claim terminates

  var members = List<Member>(), heeds_hails = false
  for program in programs {
    routine = Routine(program)
    heeds_hails = heeds_hails or routine.heeds_hails()
    members.push(Member(routine))
  }

  Crew { members, heeds_hails }
}

fn Member.new(take routine: Routine) -> Member {
  claim result.log == Log {} and result.account().balance == 0

  var starts: List<i16> = [0], tables = List<u8>()
  for at, step in routine.steps {
    invariant is_timetable(starts, routine.steps[..at])

    starts.push(starts[at] + step.cycles)
  }

  for table in routine.tables[1..] { tables.extend(table) }

  ops = List.filled_by(routine.steps.size, at => Op(routine.steps[at], at, starts))
  Member { steps: routine.steps, ops, starts, tables }
}

fn Op.new(step: Step, at: Size, starts: [i16]) -> Op {
  proved require at + 1 < starts.size and step.fits(starts.size - 1, 257)
  proved require every start in starts { 0 <= start <= 256 * routine.longest_step }
  claim result.packs(step, at, starts)

  var parts = 0
  if step.loads is not none { parts += loads }
  if step.table != 0 { parts += looks_up }
  if step.branch is not none or step.next != at + 1 { parts += may_leap }

  kind = match step.head?.operation {
    some(:wait) if step.loads is none => waits
    none => parts
    some(:add) => parts + adds
    some(:sub) => parts + subtracts
    some(:scale) => parts + scales
    some(_) => rare
  }

  branch = step.branch else Branch { condition: condition_of(:jump), target: step.next }
  Op {
    due: starts[at] + step.lead,
    kind: u8(kind),
    left: row_of(step.loads else 0),
    right: row_of(step.head?.operand else 0),
    destination: step.stores.map(row_of) else nowhere,
    table: if step.table == 0 { 0 } else { u16((step.table - 1) * 256) },
    condition: branch.condition,
    target: branch.target,
    target_shift: starts[branch.target] - starts[at + 1],
    next: step.next,
    next_shift: starts[step.next] - starts[at + 1],
    end: starts[at + 1],
  }
}

pub inline fn Crew.read(self, address: u8) -> [u8; lanes] {
  var bytes = [u8(0); lanes]
  for k in 0..lanes { bytes[k] = @memory[row_of(address) + k] }
  bytes
}

pub inline fn Crew.write(edit self, address: u8, bytes: [u8; lanes]) {
  for k in 0..lanes { @memory[row_of(address) + k] = bytes[k] }
}

pub inline fn Crew.cell(self, lane: Lane, address: u8) -> edit u8 {
  @memory[row_of(address) + lane]
}

// Runs some boats' controllers for a tick. They give the same orders as `Controller.run` would.
pub fn Crew.run(edit self, boats: Lanes, cycles: u16) {
  require boats >> @members.size == 0

  // Each of them has one run on these cycles, and the others have none.
  claim @size() == (old self).size()
  claim every lane in 0..@size() {
    if is_among(lane, boats) {
      @account(lane).has_run((old self).account(lane), cycles)
    } else {
      @account(lane) == (old self).account(lane)
    }
  }

  // No bytes can crash or stall it.
  claim never panics
  claim terminates

  for_each_lane(boats, lane => {
    invariant @size() == (old self).size()
    invariant every k in 0..@size() {
      if is_among(k, boats) and k < lane {
        @account(k).has_run((old self).account(k), cycles)
      } else {
        @account(k) == (old self).account(k)
      }
    }

    @members[lane].run(edit @memory[lane..][..=nowhere], cycles)
  })
}

// `scale` is the one common operation that's quicker to look up than to work out.
const products: List<u8> =
  List.filled_by(0x1_0000, pair => calculate(:scale, u8.wrap(pair), u8(pair >> 8)))

inline fn Member.run(edit self, edit memory: [u8], cycles: u16) {
  require memory.size == nowhere + 1
  claim @account().has_run((old self).account(), cycles)
  claim never panics
  claim terminates

  var place = Place { ..@place, deadline: @place.deadline + cycles }
  spec given = @account().balance + cycles
  spec var spent = 0
  spec var has_waited = false
  loop {
    invariant place.at < @steps.size and place.balance(@starts) == given - spent
    invariant spent >= 0 and place.balance(@starts) > -routine.longest_step and not has_waited
    decreases given - spent + routine.longest_step

    op = @ops[place.at]
    if op.due > place.deadline { break }
    spec spent += @steps[place.at].cycles
    spec has_waited = @steps[place.at].waits()

    // The kind is a literal in each arm, so that the arm has only the parts that it needs.
    match op.kind {
      0 => place.step(0, op, @tables, edit memory)
      1 => place.step(1, op, @tables, edit memory)
      2 => place.step(2, op, @tables, edit memory)
      3 => place.step(3, op, @tables, edit memory)
      4 => place.step(4, op, @tables, edit memory)
      5 => place.step(5, op, @tables, edit memory)
      6 => place.step(6, op, @tables, edit memory)
      7 => place.step(7, op, @tables, edit memory)
      8 => place.step(8, op, @tables, edit memory)
      9 => place.step(9, op, @tables, edit memory)
      10 => place.step(10, op, @tables, edit memory)
      11 => place.step(11, op, @tables, edit memory)
      12 => place.step(12, op, @tables, edit memory)
      13 => place.step(13, op, @tables, edit memory)
      14 => place.step(14, op, @tables, edit memory)
      15 => place.step(15, op, @tables, edit memory)
      16 => place.step(16, op, @tables, edit memory)
      17 => place.step(17, op, @tables, edit memory)
      18 => place.step(18, op, @tables, edit memory)
      19 => place.step(19, op, @tables, edit memory)
      20 => place.step(20, op, @tables, edit memory)
      21 => place.step(21, op, @tables, edit memory)
      22 => place.step(22, op, @tables, edit memory)
      23 => place.step(23, op, @tables, edit memory)
      24 => place.step(24, op, @tables, edit memory)
      25 => place.step(25, op, @tables, edit memory)
      26 => place.step(26, op, @tables, edit memory)
      27 => place.step(27, op, @tables, edit memory)
      28 => place.step(28, op, @tables, edit memory)
      29 => place.step(29, op, @tables, edit memory)
      30 => place.step(30, op, @tables, edit memory)
      31 => place.step(31, op, @tables, edit memory)
      crew.waits => {
        place.wait(op)
        break
      }
      else => if @rare_step(edit place, op, edit memory) { break }
    }
  }

  @place = place
  @log = proof_only(Log { runs: @log.runs + 1, spent: @log.spent + spent, has_waited })
}

inline fn Place.step(edit self, kind: Int, op: Op, tables: [u8], edit memory: [u8]) {
  require memory.size == nowhere + 1

  left = if kind & loads != 0 { memory[op.left] } else { @accumulator }
  byte = match kind & head_bits {
    crew.adds => left +% memory[op.right]
    crew.subtracts => left -% memory[op.right]
    crew.scales => products[Int(memory[op.right]) * 256 + left]
    else => left
  }

  @accumulator = if kind & looks_up != 0 { tables[Int(op.table) + byte] } else { byte }
  memory[op.destination] = @accumulator
  if kind & may_leap != 0 { @leap(op) } else { @at += 1 }
}

inline fn Place.leap(edit self, op: Op) {
  // These stay branches, which the processor can guess. A choice of values would make it wait.
  @at += 1
  if op.condition.holds(@accumulator) {
    (@at, @deadline) = (op.target, @deadline + op.target_shift)
  } else if op.next != @at {
    (@at, @deadline) = (op.next, @deadline + op.next_shift)
  }
}

// The cycles that are left are lost.
inline fn Place.wait(edit self, op: Op) {
  (@at, @deadline) = (op.next, Int(op.end) + op.next_shift)
}

// Returns whether it waits.
inline fn Member.rare_step(self, edit place: Place, op: Op, edit memory: [u8]) -> Bool {
  require memory.size == nowhere + 1

  step = @steps[place.at]
  head = step.head else panic("a step with no head is a common one")
  edit a = place.accumulator
  if step.loads is not none { a = memory[op.left] }

  value = if head.reads_memory { memory[op.right] } else { head.operand }
  match head.operation {
    :wait => {
      place.wait(op)
      return true
    }
    :fetch => a = memory[row_of(a +% value)]
    :store => memory[row_of(value)] = a
    :jump | :jump_zero | :jump_minus | :jump_plus => {
      if condition_of(head.operation).holds(a) {
        (place.at, place.deadline) = (value, place.deadline + @starts[value] - op.end)
        return false
      }
    }
    else => a = calculate(head.operation, a, value)
  }

  if step.table != 0 { a = @tables[Int(op.table) + a] }
  memory[op.destination] = a
  place.leap(op)
  false
}

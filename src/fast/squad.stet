// The fast twin of plain/controller.stet for a series. It runs one program's controllers in up to
// 64 races at once, with a race in each lane of a row of bytes.
//
// The controllers may be at different steps. The squad sweeps down the program, and does each step
// for those that are there, so the ones that took different branches soon come together again.

part proofs/squad

import masks
import cpu/simd512
import ../program { Instruction }
import ./account { Account, Log }
import ./operations { calculate_row, condition_of }
import ./routine { Routine, Table, longest_step }
import ./rows { heat_size }

pub const squad_size = 64

// Each half of a squad is in one heat.
pub type Half = Int where 0 <= it < squad_size / heat_size

type Bytes = [u8; squad_size]

// Cycles are handed out this many at a time, so that each controller's balance fits in a byte.
const ration = 128 - longest_step

pub type Squad {
  memory: [Bytes; 256] = [[0; squad_size]; 256],
  accumulators: Bytes = [0; squad_size],
  // the cycles that each has been given and not spent
  balances: [i8; squad_size] = [0; squad_size],
  gathered: List<u64>,  // the controllers that are at each step
  sweep: Size = 0,      // the step where the last sweep ended

  // For each controller, the step that it's at and what it has done.
  places: ProofOnly<List<Int>> = proof_only(range_list(0, squad_size).map(_ => 0)),
  logs: ProofOnly<List<Log>> = proof_only(range_list(0, squad_size).map(_ => Log {})),
}

// Whether it's between ticks, and each controller is at one of this routine's steps.
pub spec fn Squad.is_ready_for(self, routine: Routine) -> Bool {
  @is_placed_in(routine) and every k in 0..squad_size { @account(routine, k).is_settled() }
}

pub spec fn Squad.account(self, routine: Routine, lane: Int) -> Account {
  Account {
    log: @logs.get(lane) else Log {},
    balance: @balances.get(lane) else 0,
    needs: routine.steps.get(@places.get(lane) else 0)?.lead else 0,
  }
}

pub spec fn Squad.runs(self, lane: Int) -> Int { @logs.get(lane)?.runs else 0 }

// Nothing but its memory has changed.
pub spec fn Squad.is_only_written_since(self, before: Squad) -> Bool {
  identical(self, Squad { ..before, memory: @memory })
}

pub fn Squad.new(routine: Routine) -> Squad {
  claim result.is_ready_for(routine)
  claim every k in 0..squad_size {
    result.account(routine, k).log == Log {} and result.account(routine, k).balance == 0
  }

  claim never panics

  Squad {
    gathered: List.filled_by(routine.steps.size, at => if at == 0 { u64.max_value() } else { 0 }),
  }
}

pub inline fn Squad.read(self, address: u8, half: Half) -> [u8; heat_size] {
  var bytes = [u8(0); heat_size]
  for k in 0..heat_size { bytes[k] = @memory[address][half * heat_size + k] }
  bytes
}

pub inline fn Squad.write(edit self, address: u8, half: Half, bytes: [u8; heat_size]) {
  for k in 0..heat_size { @memory[address][half * heat_size + k] = bytes[k] }
}

// Runs some of the controllers for a tick. They give the same orders as `Controller.run` would.
pub simd fn Squad.run(edit self, routine: Routine, racing: u64, cycles: u16) {
  proved require @is_ready_for(routine)

  // Each of them has one run on these cycles, and the others have none.
  spec before = old self
  claim @is_ready_for(routine)
  claim every k in 0..squad_size {
    if has(racing, k) {
      @account(routine, k).has_run(before.account(routine, k), cycles)
    } else {
      @account(routine, k) == before.account(routine, k)
    }
  }

  // No bytes can crash or stall it.
  claim never panics
  claim terminates

  simd512.enable()
  var awake = racing, unspent: Int = cycles
  while awake != 0 and unspent > 0 {
    invariant 0 <= unspent <= cycles and @is_ready_for(routine)
    invariant every k in 0..squad_size {
      left = before.balances[k] + cycles - unspent - (@logs[k].spent - before.logs[k].spent)
      @logs[k].runs == before.logs[k].runs
        and if has(awake, k) {
          has(racing, k) and @balances[k] == left
        } else if has(racing, k) {
          left >= 0 and @balances[k] == 0
        } else {
          @account(routine, k) == before.account(routine, k)
        }
    }

    given = i8(min(unspent, ration))
    unspent -= given
    for k in 0..squad_size {
      @balances[k] += if has(awake, k) { given } else { 0 }
    }

    awake &= ~@spend(routine, awake)
  }

  @logs = proof_only(
    range_list(0, squad_size).map(k => {
      ran = Log { ..@logs[k], runs: @logs[k].runs + 1, has_waited: not has(awake, k) }
      if has(racing, k) { ran } else { @logs[k] }
    })
  )
}

// Runs until each of these controllers has waited or can't afford its step. Returns those that
// waited.
inline fn Squad.spend(edit self, routine: Routine, awake: u64) -> u64 {
  proved require @is_placed_in(routine)
  proved require every k in 0..squad_size { @balances[k] > -longest_step }

  spec before = old self
  claim @is_placed_in(routine)
  claim every k in 0..squad_size {
    @has_spent(before, routine, k, @balances[k], has(awake, k), false, has(result, k))
  }

  claim never panics
  claim terminates

  var running = awake, waited: u64 = 0, at = @sweep
  var accumulators = @accumulators, balances = @balances
  while running != 0 {
    invariant @is_placed_in(routine) and at <= @gathered.size
    invariant every k in 0..squad_size {
      @has_spent(before, routine, k, balances[k], has(awake, k), has(running, k), has(waited, k))
    }

    decreases (funds(balances, running), @distance(at, running))

    if at == @gathered.size { at = 0 }

    var going = @gathered[at] & running
    if going == 0 {
      at += 1
      continue
    }

    spec (had, were_running, first) = (balances, running, going.trailing_zeros())
    step = routine.steps[at]
    stalled = going & masks.bitmask_x64(k => balances[k] < step.lead)
    (going, running) = (going & ~stalled, running & ~stalled)

    @gathered[at] &= ~going
    for k in 0..squad_size {
      can_afford = has(going, k) & (balances[k] >= step.lead)
      balances[k] = if can_afford { balances[k] - step.cycles } else { balances[k] }
    }

    @logs = proof_only(
      range_list(0, squad_size).map(k => {
        Log { ..@logs[k], spent: @logs[k].spent + if has(going, k) { step.cycles } else { 0 } }
      })
    )

    prove every place in 0..@gathered.size {
      every k in 0..squad_size {
        has(@gathered[place], k) == (@places[k] == place and not has(going, k))
      }
    }

    spec targets = @memory[step.head?.operand else 0]
    var a = copy accumulators
    if step.loads is some(address) { a = copy @memory[address] }
    var staying = going, earliest = at + 1
    if step.head is some(head) {
      match head.operation {
        :wait => {
          for k in 0..squad_size {
            balances[k] = if has(going, k) { 0 } else { balances[k] }
          }

          running &= ~going
          waited |= going
        }
        :fetch => a = @fetch(a, head, going)
        :store => @scatter(a, head.operand, going)
        :jump | :jump_zero | :jump_minus | :jump_plus => {
          condition = condition_of(head.operation)
          leaving = going & masks.bitmask_x64(k => condition.holds(a[k]))
          staying &= ~leaving
          earliest = min(earliest, disperse(edit @gathered, leaving, @memory[head.operand]))
        }
        else => calculate_row(head.operation, edit a, @memory[head.operand])
      }
    }

    prove every k in 0..squad_size { has(going, k) or not has(staying, k) }
    prove staying == going or step.computes_a_jump()
    prove every place in 0..@gathered.size {
      every k in 0..squad_size {
        has(@gathered[place], k)
          == if has(going, k) {
            not has(staying, k) and targets[k] == place
          } else {
            @places[k] == place
          }
      }
    }

    if step.table != 0 { a = looked_up(routine.tables[step.table], a) }
    overwrite(edit accumulators, a, going)
    if step.stores is some(address) { overwrite(edit @memory[address], a, going) }

    if step.branch is some(branch) {
      leaving = going & masks.bitmask_x64(k => branch.condition.holds(a[k]))
      staying &= ~leaving
      @gathered[branch.target] |= leaving
      if branch.target < earliest and leaving != 0 { earliest = branch.target }
    }

    spec leaps = range_list(0, squad_size).map(k => Int(step.branch?.target else targets[k]))
    prove every k in 0..squad_size { has(going, k) or not has(staying, k) }
    prove every place in 0..@gathered.size {
      every k in 0..squad_size {
        has(@gathered[place], k)
          == if has(going, k) {
            not has(staying, k) and leaps[k] == place
          } else {
            @places[k] == place
          }
      }
    }

    @gathered[step.next] |= staying
    if step.next < earliest and staying & running != 0 { earliest = step.next }

    @places = proof_only(
      range_list(0, squad_size).map(k => {
        if has(staying, k) { Int(step.next) } else if has(going, k) { leaps[k] } else { @places[k] }
      })
    )

    proof funds_fall(had, were_running, balances, running, first)
    at = earliest
  }

  (@accumulators, @balances, @sweep) = (accumulators, balances, at)
  waited
}

// Gathers each of these controllers at its own target, and returns the earliest of those steps.
inline fn disperse(edit gathered: [u64], leaving: u64, targets: Bytes) -> Size {
  proved require gathered.size == 256
  claim every at in 0..256 {
    every k in 0..squad_size {
      has(gathered[at], k) == (has((old gathered)[at], k) or (has(leaving, k) and targets[k] == at))
    }
  }

  var left = leaving, earliest: Size = 256
  while left != 0 {
    invariant every k in 0..squad_size { has(leaving, k) or not has(left, k) }

    lane = left.trailing_zeros()
    gathered[targets[lane]] |= u64(1) << lane
    earliest = min(earliest, targets[lane])
    left &= left - 1
  }

  earliest
}

pub inline fn has(set: u64, lane: Int) -> Bool {
  require 0 <= lane < squad_size

  (set >> lane) & 1 != 0
}

inline fn overwrite(edit row: Bytes, bytes: Bytes, set: u64) {
  for k in 0..squad_size {
    row[k] = if has(set, k) { bytes[k] } else { row[k] }
  }
}

// A shuffle reads 64 bytes, so the table is read a quarter at a time.
inline fn looked_up(table: Table, bytes: Bytes) -> Bytes {
  var parts = [[u8(0); 64]; 4], found = [u8(0); squad_size]
  for part in 0..4 {
    for k in 0..64 { parts[part][k] = table[64 * part + k] }
  }

  for k in 0..squad_size {
    (at, is_odd) = (bytes[k] & 63, bytes[k] & 64 != 0)
    (first, second, third, fourth) = (parts[0][at], parts[1][at], parts[2][at], parts[3][at])
    (low, high) = (if is_odd { second } else { first }, if is_odd { fourth } else { third })
    found[k] = if bytes[k] >= 128 { high } else { low }
  }

  found
}

inline fn Squad.fetch(self, a: Bytes, head: Instruction, going: u64) -> Bytes {
  var addresses = [head.operand; squad_size], found = [u8(0); squad_size]
  if head.reads_memory { addresses = copy @memory[head.operand] }
  for k in 0..squad_size { addresses[k] +%= a[k] }

  for_each_address(addresses, going, address => {
    row = @memory[address]
    for k in 0..squad_size {
      found[k] = if addresses[k] == address { row[k] } else { found[k] }
    }
  })

  found
}

inline fn Squad.scatter(edit self, a: Bytes, pointer: u8, going: u64) {
  addresses = copy @memory[pointer]
  for_each_address(addresses, going, address => {
    overwrite(edit @memory[address], a, going & masks.bitmask_x64(k => addresses[k] == address))
  })
}

// Visits every address from the lowest in the set to the highest. They're usually in one small
// table, and a whole row costs no more than one of its bytes.
inline fn for_each_address(addresses: Bytes, set: u64, visit: fn(u8)) {
  var lowest: u8 = 255, highest: u8 = 0
  for k in 0..squad_size {
    lowest = min(lowest, if has(set, k) { addresses[k] } else { 255 })
    highest = max(highest, if has(set, k) { addresses[k] } else { 0 })
  }

  for address in lowest..=highest { visit(address) }
}

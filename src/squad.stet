// Runs one program's controllers in up to 64 races at once, with a race in each lane of a row of
// bytes.
//
// The controllers may be at different steps. The squad sweeps down the program, and does each step
// for those that are there, so the ones that took different branches soon come together again.

import masks
import cpu/simd512
import ./controller { Instruction }
import ./operations { calculate_row, condition_of }
import ./routine { Routine, Table, longest_step }
import ./rows { heat_size }

pub const squad_size = 64

// Each half of a squad is in one heat.
pub type Half = Int where 0 <= it < squad_size / heat_size

type Bytes = [u8; squad_size]

// Cycles are handed out this many at a time, so that each controller's balance fits in a byte.
const ration = 128 - longest_step

pub type Squad {
  memory: [Bytes; 256] = [[0; squad_size]; 256],
  accumulators: Bytes = [0; squad_size],
  // the cycles that each has been given and not spent
  balances: [i8; squad_size] = [0; squad_size],
  gathered: List<u64>,  // the controllers that are at each step
  sweep: Size = 0,      // the step where the last sweep ended
}

pub fn Squad.new(routine: Routine) -> Squad {
  Squad {
    gathered: List.filled_by(routine.steps.size, at => if at == 0 { u64.max_value() } else { 0 }),
  }
}

pub inline fn Squad.read(self, address: u8, half: Half) -> [u8; heat_size] {
  var bytes = [u8(0); heat_size]
  for k in 0..heat_size { bytes[k] = @memory[address][half * heat_size + k] }
  bytes
}

pub inline fn Squad.write(edit self, address: u8, half: Half, bytes: [u8; heat_size]) {
  for k in 0..heat_size { @memory[address][half * heat_size + k] = bytes[k] }
}

// Runs some of the controllers for a tick. They give the same orders as `Controller.run` would.
pub simd fn Squad.run(edit self, routine: Routine, racing: u64, cycles: u16) {
  simd512.enable()
  var awake = racing, unspent: Int = cycles
  while awake != 0 and unspent > 0 {
    given = i8(min(unspent, ration))
    unspent -= given
    for k in 0..squad_size {
      @balances[k] += if has(awake, k) { given } else { 0 }
    }

    awake &= ~@spend(routine, awake)
  }
}

// Runs until each of these controllers has waited or can't afford its step. Returns those that
// waited.
inline fn Squad.spend(edit self, routine: Routine, awake: u64) -> u64 {
  var running = awake, waited: u64 = 0, at = @sweep
  var accumulators = @accumulators, balances = @balances
  while running != 0 {
    if at == @gathered.size { at = 0 }

    var going = @gathered[at] & running
    if going == 0 {
      at += 1
      continue
    }

    step = routine.steps[at]
    stalled = going & masks.bitmask_x64(k => balances[k] < step.lead)
    (going, running) = (going & ~stalled, running & ~stalled)

    @gathered[at] &= ~going
    for k in 0..squad_size {
      can_afford = has(going, k) & (balances[k] >= step.lead)
      balances[k] = if can_afford { balances[k] - step.cycles } else { balances[k] }
    }

    var a = copy accumulators
    if step.loads is some(address) { a = copy @memory[address] }
    var staying = going, earliest = at + 1
    if step.head is some(head) {
      match head.operation {
        :wait => {
          for k in 0..squad_size {
            balances[k] = if has(going, k) { 0 } else { balances[k] }
          }

          running &= ~going
          waited |= going
        }
        :fetch => a = @fetch(a, head, going)
        :store => @scatter(a, head.operand, going)
        :jump | :jump_zero | :jump_minus | :jump_plus => {
          condition = condition_of(head.operation)
          var leaving = going & masks.bitmask_x64(k => condition.holds(a[k]))
          staying &= ~leaving
          while leaving != 0 {
            target = @memory[head.operand][leaving.trailing_zeros()]
            @gathered[target] |= u64(1) << leaving.trailing_zeros()
            earliest = min(earliest, target)
            leaving &= leaving - 1
          }
        }
        else => calculate_row(head.operation, edit a, @memory[head.operand])
      }
    }

    if step.table != 0 { a = looked_up(routine.tables[step.table], a) }
    overwrite(edit accumulators, a, going)
    if step.stores is some(address) { overwrite(edit @memory[address], a, going) }

    if step.branch is some(branch) {
      leaving = going & masks.bitmask_x64(k => branch.condition.holds(a[k]))
      staying &= ~leaving
      @gathered[branch.target] |= leaving
      if branch.target < earliest and leaving != 0 { earliest = branch.target }
    }

    @gathered[step.next] |= staying
    if step.next < earliest and staying & running != 0 { earliest = step.next }

    at = earliest
  }

  (@accumulators, @balances, @sweep) = (accumulators, balances, at)
  waited
}

inline fn has(set: u64, lane: Int) -> Bool {
  require 0 <= lane < squad_size

  (set >> lane) & 1 != 0
}

inline fn overwrite(edit row: Bytes, bytes: Bytes, set: u64) {
  for k in 0..squad_size {
    row[k] = if has(set, k) { bytes[k] } else { row[k] }
  }
}

// A shuffle reads 64 bytes, so the table is read a quarter at a time.
inline fn looked_up(table: Table, bytes: Bytes) -> Bytes {
  var parts = [[u8(0); 64]; 4], found = [u8(0); squad_size]
  for part in 0..4 {
    for k in 0..64 { parts[part][k] = table[64 * part + k] }
  }

  for k in 0..squad_size {
    (at, is_odd) = (bytes[k] & 63, bytes[k] & 64 != 0)
    (first, second, third, fourth) = (parts[0][at], parts[1][at], parts[2][at], parts[3][at])
    (low, high) = (if is_odd { second } else { first }, if is_odd { fourth } else { third })
    found[k] = if bytes[k] >= 128 { high } else { low }
  }

  found
}

inline fn Squad.fetch(self, a: Bytes, head: Instruction, going: u64) -> Bytes {
  var addresses = [head.operand; squad_size], found = [u8(0); squad_size]
  if head.reads_memory { addresses = copy @memory[head.operand] }
  for k in 0..squad_size { addresses[k] +%= a[k] }

  for_each_address(addresses, going, address => {
    row = @memory[address]
    for k in 0..squad_size {
      found[k] = if addresses[k] == address { row[k] } else { found[k] }
    }
  })

  found
}

inline fn Squad.scatter(edit self, a: Bytes, pointer: u8, going: u64) {
  addresses = copy @memory[pointer]
  for_each_address(addresses, going, address => {
    overwrite(edit @memory[address], a, going & masks.bitmask_x64(k => addresses[k] == address))
  })
}

// Visits every address from the lowest in the set to the highest. They're usually in one small
// table, and a whole row costs no more than one of its bytes.
inline fn for_each_address(addresses: Bytes, set: u64, visit: fn(u8)) {
  var lowest: u8 = 255, highest: u8 = 0
  for k in 0..squad_size {
    lowest = min(lowest, if has(set, k) { addresses[k] } else { 255 })
    highest = max(highest, if has(set, k) { addresses[k] } else { 0 })
  }

  for address in lowest..=highest { visit(address) }
}

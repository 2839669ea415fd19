import random
import ../program { Operation }

// Returns the accumulator after `load first` and one more instruction.
fn calculate(first: Int, operation: Operation, second: Int) -> Int {
  var controller = Controller {}
  controller.run(Program([0x01, u8.wrap(first), u8(Int(operation)), u8.wrap(second)]), 2)
  signed(controller.accumulator)
}

test calculate {
  100, :add, 100    => -56
  -128, :sub, 1     => 127
  10, :scale, 24    => 15
  -7, :scale, 8     => -3
  100, :scale, -64  => -128
  -128, :scale, -16 => 127
  -5, :min, 3       => -5
  -5, :max, 3       => 3
  120, :gap, -120   => 16
  -128, :gap, 0     => 127
}

test "a program that never waits is cut off, and resumes in the next tick" {
  program = Program([0x04, 1])  // add 1, and then the implied jump 0
  var controller = Controller {}
  controller.run(program, 5)
  expect controller.accumulator == 3
  controller.run(program, 5)
  expect controller.accumulator == 5
}

test "waiting gives up the rest of a tick, and saves no cycles for later" {
  program = Program([0x00, 0, 0x04, 1, 0x0c, 1])  // wait, add 1, jump 1
  var controller = Controller {}
  controller.run(program, 10)
  expect controller.accumulator == 0
  controller.run(program, 10)
  expect controller.accumulator == 5
}

// The plain version reads the raw bytes as it goes, and does its arithmetic on Ints.
data Model { memory: List<Int> = List.filled(256, 0), accumulator: Int = 0, counter: Int = 0 }

fn Model.run(edit self, bytes: [u8], cycles: Int) {
  for _ in 0..cycles {
    opcode = Int(bytes.get(2 * @counter) else 12)
    operand = Int(bytes.get(2 * @counter + 1) else 0)
    value = if opcode / 16 % 2 == 1 { @memory[operand] } else { operand }
    a = @accumulator
    (signed_a, signed_value) = ((a + 128) % 256 - 128, (value + 128) % 256 - 128)
    @counter = (@counter + 1) % 256

    match opcode % 16 {
      0 => return
      1 => @accumulator = value
      2 => @memory[value] = a
      3 => @accumulator = @memory[(a + value) % 256]
      4 => @accumulator = a + value
      5 => @accumulator = a - value
      6 => @accumulator = max(-128, min(127, signed_a * signed_value / 16))
      7 => @accumulator = a & value
      8 => @accumulator = a ^ value
      9 => if signed_value < signed_a { @accumulator = value }
      10 => if signed_value > signed_a { @accumulator = value }
      11 => @accumulator = min(127, min((a - value).abs(), 256 - (a - value).abs()))
      12 => @counter = value
      13 => if a == 0 { @counter = value }
      14 => if signed_a < 0 { @counter = value }
      else => if signed_a >= 0 { @counter = value }
    }

    @accumulator = @accumulator.floor_mod(256)
  }
}

test "random bytes run as they do on a plain version" (seed: u32, missing: u8, cycles: u8) {
  var rng = random.new(seed)
  bytes = rng.bytes(512 - 2 * Int(missing))
  program = Program(bytes)
  var controller = Controller {}, model = Model {}
  for address, byte in rng.bytes(256) {
    controller.memory[address] = byte
    model.memory[address] = byte
  }

  for _ in 0..20 {
    controller.run(program, cycles)
    model.run(bytes, cycles)
    expect controller.accumulator == model.accumulator and controller.counter == model.counter
  }

  expect controller.memory.map(byte => Int(byte)) == model.memory
}

// The tiny controller, which has 256 bytes of memory and one accumulator, and runs a Program one
// instruction at a time.

must not panic

import ../program { Program }

pub data Controller { memory: [u8; 256] = [0; 256], accumulator: u8 = 0, counter: u8 = 0 }

pub fn Controller.new() -> Controller { Controller {} }

type Progress = running | waiting

// Runs for one tick, at one instruction to a cycle. The next tick resumes where this one stopped.
pub fn Controller.run(edit self, program: Program, cycles: u16) {
  // A program never gets more than its cycles, and gets them all unless it chooses to wait.
  claim Controller.step.calls.size <= cycles
  claim Controller.step.calls.size == cycles or last Controller.step returned :waiting

  // No bytes can crash or stall it.
  claim never panics
  claim terminates
  claim never allocates

  for _ in 0..cycles {
    if @step(program) is :waiting { return }
  }
}

inline fn Controller.step(edit self, program: Program) -> Progress {
  claim (result is :waiting) == (program.instructions[old @counter].operation is :wait)

  instruction = program.instructions[@counter]
  value = if instruction.reads_memory { @memory[instruction.operand] } else { instruction.operand }
  @counter +%= 1

  match instruction.operation {
    :wait => return :waiting
    :load => @accumulator = value
    :store => @memory[value] = @accumulator
    :fetch => @accumulator = @memory[@accumulator +% value]
    :add => @accumulator +%= value
    :sub => @accumulator -%= value
    :scale => @accumulator = u8.wrap((signed(@accumulator) * signed(value) / 16).clamp(-128, 127))
    :mask => @accumulator &= value
    :flip => @accumulator ^= value
    :min => @accumulator = u8.wrap(min(signed(@accumulator), signed(value)))
    :max => @accumulator = u8.wrap(max(signed(@accumulator), signed(value)))
    :gap => @accumulator = u8(min(signed(@accumulator -% value).abs(), 127))
    :jump => @counter = value
    :jump_zero => if @accumulator == 0 { @counter = value }
    :jump_minus => if @accumulator >= 0x80 { @counter = value }
    :jump_plus => if @accumulator < 0x80 { @counter = value }
  }

  :running
}

fn signed(byte: u8) -> Int { i8.wrap(byte) }

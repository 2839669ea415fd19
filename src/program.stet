// An entrant's program, of up to 256 instructions.
//
// An instruction is an opcode and an operand, one byte each. The opcode's low four bits choose the
// operation. If bit 4 is set, the operation's value is the byte of memory at the operand, and
// otherwise it's the operand itself. The other bits are ignored, so there's no illegal instruction.

must not panic

pub const max_instructions = 256
pub const memory_flag: u8 = 0x10

// A case's position is its opcode. A is the accumulator, and V is the instruction's value.
pub type Operation =
  | wait        // Idle for the rest of this tick.
  | load        // A = V
  | store       // memory[V] = A
  | fetch       // A = memory[A + V]
  | add         // A = A + V, which wraps as angles do
  | sub         // A = A - V, which wraps too
  | scale       // A = A × V / 16, signed, and held to -128..127
  | mask        // A = A & V
  | flip        // A = A ^ V
  | min         // A = the signed minimum of A and V
  | max         // A = the signed maximum of A and V
  | gap         // A = the size of the angle between A and V, held to 127
  | jump        // Go to instruction V.
  | jump_zero   // Go there if A is 0.
  | jump_minus  // Go there if A is negative.
  | jump_plus   // Go there if A is 0 or positive.

pub data Instruction { operation: Operation, reads_memory: Bool, operand: u8 }

// An entrant's bytes, decoded once so that any number of races can use them.
pub type Program {
  internal instructions: [Instruction; max_instructions],
  internal size: Size where it <= max_instructions,  // how many of them the entrant gave
}

// Each case has the number of bytes that were given.
pub type BadProgram = too_long(Size) | half_an_instruction(Size)

BadProgram is Shown {
  fn text(self) -> Text {
    match self {
      :too_long(size) => "the program has {size} bytes, and only {2 * max_instructions} fit"
      :half_an_instruction(size) => "the program has {size} bytes, but each instruction takes two"
    }
  }
}

// The space after the given bytes is filled with `jump 0`, so a program that ends starts again.
pub fn Program.new(bytes: [u8]) -> Program fails BadProgram {
  claim fails == (bytes.size > 512 or bytes.size % 2 == 1)
  claim never panics

  if bytes.size > 2 * max_instructions { fail :too_long(bytes.size) }
  if bytes.size % 2 == 1 { fail :half_an_instruction(bytes.size) }

  restart = Instruction { operation: :jump, reads_memory: false, operand: 0 }
  var instructions = [restart; max_instructions]
  for at in 0..bytes.size / 2 {
    opcode = bytes[2 * at]
    instructions[at] = Instruction {
      operation: Operation.all[opcode & 0x0f],
      reads_memory: opcode & memory_flag != 0,
      operand: bytes[2 * at + 1],
    }
  }

  Program { instructions, size: bytes.size / 2 }
}

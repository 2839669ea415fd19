// What it means for a step to stand for a run of instructions.

part of routine

// The instruction that comes this many cycles after another, if no branch is taken.
spec fn reached(program: Program, start: u8, cycles: Int) -> u8 {
  if cycles <= 0 { return start }
  at = reached(program, start, cycles - 1)
  Instruction { operation, reads_memory, operand } = program.instructions[at]
  if operation is :jump and not reads_memory { operand } else { at +% 1 }
}

// Whether none of the instructions in these cycles can wait, or choose where to go.
spec fn runs_straight(program: Program, start: u8, cycles: Int) -> Bool {
  every cycle in 0..cycles {
    Instruction { operation, reads_memory, .. } =
      program.instructions[reached(program, start, cycle)]
    operation is not :wait and (not is_jump(operation) or (operation is :jump and not reads_memory))
  }
}

// The step takes a cycle for each instruction that it stands for, and ends as the last of them
// does. Here `next` and `target` are instructions.
spec fn Step.is_run_of(self, program: Program) -> Bool {
  final = program.instructions[reached(program, @start, @cycles - 1)]
  is_branch = final.operation is :jump_zero | :jump_minus | :jump_plus and not final.reads_memory
  branch = Branch { condition: condition_of(final.operation), target: final.operand }

  runs_straight(program, @start, @cycles - 1)
    and @next == reached(program, @start, @cycles)
    and @waits() == (final.operation is :wait)
    and @computes_a_jump() == (is_jump(final.operation) and final.reads_memory)
    and (if @computes_a_jump() { @head == final })
    and if is_branch { @branch == branch } else { @branch is none }
}

// Turns a step's positions among the steps back into instructions.
spec fn Step.among(self, steps: [Step]) -> Step {
  branch: Branch? = if @branch is some(way) {
    Branch { ..way, target: steps.get(way.target)?.start else 0 }
  } else {
    none
  }

  Step { ..self, branch, next: steps.get(@next)?.start else 0 }
}

spec fn has_start(steps: [Step], at: u8) -> Bool { steps.any(step => step.start == at) }

spec fn Draft.is_blank(self) -> Bool {
  @step.head is none
    and @step.stores is none
    and @accumulator == identity
    and not @touches_panel
    and not @has_ended
}

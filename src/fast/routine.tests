import ../assembler { assemble }

fn routine(source: Str) -> Routine { Routine(Program(assemble(source.replace("; ", "\n")))) }

// The cycles that each step takes.
fn cycles(source: Str) -> List<Int> { routine(source).steps.map(step => Int(step.cycles)) }

test cycles {
  "wait"              => [1, 2]
  "load [0]; add [1]; scale 8; sub 20; store 0; jump_minus 0" => [6, 7]
  "load [0]; scale 35; store 1; add [1]; store 0; store -1; wait" => [5, 1, 1, 6]
  "again: jump again" => [64]
}

test "a step touches the panel once, and is done in the tick that reaches that instruction" {
  steps = routine("load 3; add [vane]; scale 8; add 1; store rudder; wait").steps
  expect steps[..2].map(step => (Int(step.lead), Int(step.cycles))) == [(2, 4), (1, 1)]
}

test "a computed jump may land on any instruction" {
  expect routine("jump [vane]").steps.size == 256
}

fn heeds_hails(source: Str) -> Bool { routine(source).heeds_hails() }

test heeds_hails {
  "load [vane]; store rudder"                        => false
  "load [hail_range]; store 0"                       => false
  "load [hail_range]; store rudder"                  => true
  "load 9; sub [hail_bearing]; store rudder"         => true
  "load [vane]; add [0]; min [hail_range]; store -1" => true
  "load [vane]; fetch 0; store rudder"               => true
  "jump [hail_range]"                                => true
}

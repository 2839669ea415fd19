import ../assembler { assemble }

// The positions of the instructions that can't affect a race.
fn idle(source: Str) -> List<Int> {
  program = Program(assemble(source.replace("; ", "\n")))
  liveness = Liveness(program)
  List
    .filled_by(program.size, at => Int(at))
    .filter(at => liveness.is_idle(program.instructions[at], u8(at)))
}

test idle {
  ""                                 => []
  "load [vane]; store rudder; wait"  => []
  "load [0]; add 1; store 0; wait"   => [0, 1, 2]
  "load [0]; store winch; add 1; store 0; wait" => []
  "load 1; store 0; load 2; store 0; load [0]; store -1" => [0, 1]
  "load [vane]; jump_zero 0; load 7" => [2]
}

test "an order is live even if it's overwritten, since the tick may end in between" {
  expect idle("load 1; store rudder; load 2; store rudder") == []
}

test "a computed address or jump may reach anything" {
  expect idle("load 1; store 9; load [vane]; fetch 0; store rudder") == []
  expect idle("load 1; store 9; load 2; jump [vane]") == []
  expect idle("load 1; store 9; load 2; store [9]") == []
}

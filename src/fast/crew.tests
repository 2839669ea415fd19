import random
import ../plain/controller { Controller }
import ../samples { any_cycles, any_program }
import ./rows { first_lanes }

test "a crew gives the plain controllers' orders, in every tick" (seed: u32) {
  var rng = random.new(seed), programs = List<Program>()
  for _ in 0..lanes { programs.push(any_program(edit rng)) }
  cycles = any_cycles(edit rng)

  var crew = Crew(programs), controllers = List.filled(lanes, Controller())
  for _ in 0..40 {
    for address in u8(0xf0)..=0xfa {
      var readings = [u8(0); lanes]
      readings.copy_from(rng.bytes(lanes))
      crew.write(address, readings)
      for lane, edit controller in controllers { controller.memory[address] = readings[lane] }
    }

    crew.run(first_lanes(lanes), cycles)
    for lane, edit controller in controllers {
      controller.run(programs[lane], cycles)
      expect crew.read(0xfe)[lane] == controller.memory[0xfe]
      expect crew.read(0xff)[lane] == controller.memory[0xff]
    }
  }
}

import random
import ./controller { Controller }
import ./samples { any_cycles, any_program }

test "a crew gives the plain controllers' orders, in every tick" (seed: u32) {
  var rng = random.new(seed), programs = List<Program>()
  for _ in 0..crew_size { programs.push(any_program(edit rng)) }
  cycles = any_cycles(edit rng)

  var crew = Crew(programs), controllers = List.filled(crew_size, Controller())
  for _ in 0..40 {
    for lane, edit controller in controllers {
      for address in 0xf0..=0xfa {
        reading = u8(rng.below(256))
        controller.memory[address] = reading
        crew.memory[row_of(u8(address)) + lane] = reading
      }

      controller.run(programs[lane], cycles)
      crew.run(lane, cycles)
      expect crew.memory[row_of(0xfe) + lane] == controller.memory[0xfe]
      expect crew.memory[row_of(0xff) + lane] == controller.memory[0xff]
    }
  }
}

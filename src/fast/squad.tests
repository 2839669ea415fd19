import random
import ../plain/controller { Controller }
import ../samples { any_cycles, any_program }

test "a squad gives the plain controllers' orders, in every tick" (seed: u32) {
  var rng = random.new(seed)
  (program, cycles) = (any_program(edit rng), any_cycles(edit rng))
  routine = Routine(program)
  var squad = Squad(routine), controllers = List.filled(squad_size, Controller())
  var racing = u64.max_value()

  for _ in 0..20 {
    for address in u8(0xf0)..=0xfa {
      // Sometimes all the races read alike, as they do on the clock.
      spread = [1, 4, 256][rng.below(3)]
      for lane, edit controller in controllers {
        controller.memory[address] = u8(rng.below(spread))
        squad.memory[address][lane] = controller.memory[address]
      }
    }

    racing &= ~(u64(1) << rng.below(squad_size))
    squad.run(routine, racing, cycles)
    for lane, edit controller in controllers {
      if has(racing, lane) { controller.run(program, cycles) }
      expect squad.read(0xfe, lane / heat_size)[lane % heat_size] == controller.memory[0xfe]
      expect squad.read(0xff, lane / heat_size)[lane % heat_size] == controller.memory[0xff]
    }
  }
}

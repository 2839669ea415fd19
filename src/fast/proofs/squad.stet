// Where a squad's controllers are during a sweep, and why the sweep ends.

part of squad

// Each controller is gathered at its own step, and at no other.
spec fn Squad.is_placed_in(self, routine: Routine) -> Bool {
  @gathered.size == routine.steps.size
    and @sweep <= @gathered.size
    and @places.size == squad_size
    and @logs.size == squad_size
    and (every k in 0..squad_size { 0 <= @places[k] < @gathered.size })
    and every at in 0..@gathered.size {
      every k in 0..squad_size { has(@gathered[at], k) == (@places[k] == at) }
    }
}

// What a sweep has done so far to one controller, which now has this balance.
spec fn Squad.has_spent(
  self,
  before: Squad,
  routine: Routine,
  k: Int,
  balance: Int,
  is_awake: Bool,
  is_running: Bool,
  has_waited: Bool,
) -> Bool {
  require 0 <= k < squad_size, @is_placed_in(routine), before.is_placed_in(routine)

  left = before.balances[k] - (@logs[k].spent - before.logs[k].spent)
  if not is_awake {
    not is_running
      and not has_waited
      and (balance, @places[k], @logs[k]) == (before.balances[k], before.places[k], before.logs[k])
  } else if has_waited {
    @logs[k].runs == before.logs[k].runs and not is_running and left >= 0 and balance == 0
  } else {
    @logs[k].runs == before.logs[k].runs
      and -longest_step < balance == left
      and (is_running or balance < routine.steps[@places[k]].lead)
  }
}

// Each step that's tried takes something from this.
spec fn funds(balances: [i8; squad_size], running: u64) -> Int {
  claim result >= 0

  range_list(0, squad_size).sum(k => fund(balances, running, k))
}

spec fn fund(balances: [i8; squad_size], running: u64, k: Int) -> Int {
  if 0 <= k < squad_size and has(running, k) { balances[k] + 129 } else { 0 }
}

proof fn funds_fall(
  had: [i8; squad_size],
  were_running: u64,
  balances: [i8; squad_size],
  running: u64,
  lane: Int,
) {
  require every k in 0..squad_size { fund(balances, running, k) <= fund(had, were_running, k) }
  require fund(balances, running, lane) < fund(had, were_running, lane)
  claim funds(balances, running) < funds(had, were_running)
}

// How far the sweep has to go to reach the first controller that's running.
spec fn Squad.distance(self, at: Int, running: u64) -> Int {
  place = @places.get(running.trailing_zeros()) else 0
  if place >= at { place - at } else { place + @gathered.size - at }
}

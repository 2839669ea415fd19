import ../geometry { degrees }

// A boat that's sailing east on port tack or west on starboard, in a north wind.
fn seen(x: Int, y: Int, tack: Side) -> Sighting {
  heading = degrees(if tack is :port { 90 } else { -90 })
  Sighting { position: Point { x: 10_000 + x, y: 10_000 + y }, heading, tack }
}

data Match { umpire: Umpire = Umpire([]), tick: Int = 0 }

// The boats start as they're first seen.
fn Match.watch(edit self, fleet: [Sighting], ticks: Int = 1) {
  if @tick == 0 { @umpire = Umpire(fleet) }
  for _ in 0..ticks {
    @tick += 1
    for boat, sighting in fleet { @umpire.sight(boat, sighting, @tick) }
    @umpire.judge(@tick)
  }
}

// The rule, the offender and the boat with priority.
fn Match.calls(self) -> List<(Rule, Int, Int)> {
  @umpire.penalties.map(penalty => (penalty.rule, Int(penalty.offender), Int(penalty.priority)))
}

test "a contact is penalized once, and again only after the boats have got clear" {
  var game = Match {}
  for (gap, count) in [(701, 0), (700, 1), (2000, 1), (100, 1), (2001, 1), (700, 2)] {
    game.watch([seen(0, 0, :port), seen(gap, 0, :starboard)], 5)
    expect game.calls() == List.filled(count, (Rule.port_tack, 0, 1))
  }

  expect game.umpire.penalties[0].tick == 6
}

test "a boat that gains an overlap has to give the other two seconds to respond" {
  for (ticks, call) in [(19, (Rule.overtaking, 1, 0)), (20, (Rule.windward_boat, 0, 1))] {
    var game = Match {}
    game.watch([seen(2000, 1000, :port), seen(0, 0, :port)])
    game.watch([seen(500, 1000, :port), seen(0, 0, :port)], ticks)
    game.watch([seen(0, 500, :port), seen(0, 0, :port)])
    expect game.calls() == [call]
  }
}

test "a boat that tacks loses its priority at once" {
  var game = Match {}
  game.watch([seen(0, 0, :starboard), seen(0, 1000, :starboard)], 30)
  game.watch([seen(0, 500, :port), seen(0, 1000, :starboard)])
  expect game.calls() == [(:tacking, 0, 1)]
}

test "however two boats tack, only one that's on port is penalized for it" (
  legs: List<(Side, Side, u8)>,
) {
  var game = Match {}
  for (first, second, ticks) in legs {
    earlier = game.umpire.penalties.size
    game.watch([seen(0, 0, first), seen(0, 3000, second)], ticks % 30)
    game.watch([seen(0, 0, first), seen(0, 500, second)])
    game.watch([seen(0, 0, first), seen(0, 3000, second)])
    for foul in game.umpire.penalties[earlier..].filter(foul => foul.rule is :port_tack) {
      expect ([first, second][foul.offender], [first, second][foul.priority]) == (:port, :starboard)
    }
  }
}

test "room at a buoy lasts until the boat leaves the zone" {
  buoy = Point { x: 10_000, y: 10_000 }
  var game = Match {}
  late = Sighting { ..seen(3000, 0, :starboard), next_buoy: buoy }
  game.watch([Sighting { ..seen(-3000, 0, :port), next_buoy: buoy }, seen(9000, 0, :starboard)])
  game.watch([seen(1000, 0, :port), late], 30)
  game.watch([seen(2500, 0, :port), late])
  expect game.calls() == [(:buoy_room, 1, 0)]

  game.watch([seen(5100, 0, :port), late], 30)
  game.watch([seen(3500, 0, :port), late])
  expect game.calls() == [(:buoy_room, 1, 0), (:port_tack, 0, 1)]
}

// Three buoys, which are 3 m west, north and east of (0, 0).
const cluster = [
  Point { x: 7000, y: 10_000 },
  Point { x: 10_000, y: 13_000 },
  Point { x: 13_000, y: 10_000 },
]

// Takes boat 0 to a place and a next buoy, and returns when it entered each of the cluster's zones.
fn Match.visit(edit self, x: Int, y: Int, next: Int) -> List<Int?> {
  @watch([Sighting { ..seen(x, y, :port), next_buoy: cluster[next] }])
  boat = @umpire.situations[0] else panic("it was just seen")
  cluster.map(buoy => boat.entered(buoy))
}

test "a boat holds two zones at most, and a third takes the place of the oldest" {
  var game = Match {}
  expect game.visit(0, 0, 0) == [1, none, none]
  expect game.visit(0, 0, 1) == [1, 2, none]
  expect game.visit(0, 0, 0) == [1, 2, none]
  expect game.visit(0, 0, 2) == [none, 2, 4]
  expect game.visit(0, 0, 0) == [5, none, 4]
}

test "a boat that has left its newer zone keeps the older one when it enters another" {
  var game = Match {}
  expect game.visit(0, 0, 0) == [1, none, none]
  expect game.visit(0, -1000, 1) == [1, 2, none]
  expect game.visit(0, -1001, 2) == [1, none, 3]
}

test "a pile-up is judged pair by pair" {
  var game = Match {}
  game.watch([seen(0, 0, :port), seen(0, 300, :port), seen(300, 0, :starboard)])
  expect game.calls() == [(:windward_boat, 1, 0), (:port_tack, 0, 2), (:port_tack, 1, 2)]
}

test "a boat is hailed by the nearest one that has priority over it" {
  fleet = [seen(0, 0, :port), seen(7000, 0, :starboard), seen(-5000, 0, :starboard)]
  var game = Match {}
  game.watch(fleet)
  expect game.umpire.hail(0) == fleet[2].position
  expect game.umpire.hail(1) is none and game.umpire.hail(2) is none

  game.umpire.dismiss(2)
  game.watch(fleet[..2])
  expect game.umpire.hail(0) == fleet[1].position
}

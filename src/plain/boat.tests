import ../geometry { degrees }

const corner = Point { x: 1_000_000, y: 1_000_000 }
const middle = Point { x: 500_000, y: 500_000 }
const northerly = Vector { x: 0, y: -3000 }

fn Boat.hold(edit self, order: Helm, ticks: Int, wind: Vector = northerly) {
  for _ in 0..ticks {
    @feel(wind)
    @sail(order, corner)
  }
}

fn steady_speed(heading: Int, winch: u8) -> Int {
  var boat = Boat(middle, degrees(heading))
  boat.hold(Helm { winch }, 300)
  boat.speed()
}

fn best_speed(heading: Int) -> Int {
  List.filled_by(32, step => steady_speed(heading, u8(step * 8))).max() else panic("it has 32")
}

test "a boat can't sail into the wind, and a reach is faster than a beat or a run" {
  expect best_speed(0) == 0 and best_speed(15) == 0
  expect 700 < best_speed(45) < best_speed(100)
  expect 700 < best_speed(180) < best_speed(100) < 1500
}

test "the sail has to be trimmed for the course" {
  expect steady_speed(45, 255) == 0
  expect steady_speed(180, 0) < steady_speed(180, 255) * 2 / 3
}

test "the two tacks are equally fast" {
  for heading in [45, 90, 135] { expect best_speed(heading) == best_speed(-heading) }
}

test "the vane shows which side the wind is on, and swings forward as the boat gathers way" {
  var boat = Boat(middle, degrees(-90))
  boat.feel(northerly)
  expect boat.vane == 0x4000 and boat.apparent_speed == 3000
  expect boat.downwind() == direction(half_turn)
  boat.hold(Helm { winch: 120 }, 100)
  expect 0x2800 < boat.vane < 0x3800
}

test "the winch is slow" {
  var boat = Boat(middle, 0)
  boat.hold(Helm { winch: 255 }, 42)
  expect boat.helm.winch == 252
  boat.hold(Helm { winch: 255 }, 1)
  expect boat.helm.winch == 255
}

test "a boat that's stopped head to wind can turn away and sail" {
  var boat = Boat(middle, 0)
  boat.hold(Helm { rudder: 127 }, 45)
  expect degrees(40) < boat.heading < degrees(90) and boat.speed() > 0
}

test "the bank stops a boat" {
  var boat = Boat(Point { x: 2000, y: 5000 }, degrees(-90))
  boat.hold(Helm { winch: 120 }, 200)
  expect boat.position == Point { x: 0, y: 5000 } and boat.speed() < 100
}

test "speed stays under 5 m/s in the strongest gust" (heading: Angle, orders: List<Helm>) {
  var boat = Boat(middle, heading)
  for order in orders {
    boat.hold(order, 50, Vector { x: 0, y: -16_000 })
    expect boat.speed() < 5000
  }
}

test "a shadow swings with the tick's turn, since it's cast with the vane that was sailed by" {
  var boat = Boat(middle, degrees(90))
  boat.feel(northerly)
  (heading, vane) = (boat.heading, boat.vane)
  boat.sail(Helm { rudder: 127 }, corner)
  expect boat.heading != heading
  expect boat.downwind() == direction(boat.heading +% u16.wrap(vane) +% half_turn)
}

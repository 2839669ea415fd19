import random
import ../geometry { Point, Vector, direction, half_turn }
import ../plain/tack { Tack, lean_in }
import ../plain/umpire { Penalty, Sighting, Umpire, penalty_for }
import ./hails { Hails }
import ./rows { first_lanes, lanes, only }

// The first two buoys are the same one, on different laps. A boat can be within 4 m of them all.
const buoys: List<(Point, i32)> = [
  (Point { x: 3000, y: 3000 }, 1),
  (Point { x: 3000, y: 3000 }, 1),
  (Point { x: 6000, y: 4000 }, 2),
  (Point { x: 2000, y: 6000 }, 3),
  (Point { x: 5000, y: 0 }, 0),
]

// Boats hop about on a coarse grid, so that there are many contacts, ties and dead heats.
fn hop(
  edit hulls: Hulls<lanes>,
  edit targets: Targets<lanes>,
  lane: Lane,
  spacing: Int,
  edit rng: random.Rng,
) {
  position = Point { x: spacing * rng.below(8), y: spacing * rng.below(8) }
  hulls.launch(lane, position, u16(rng.below(8) * 0x2000))
  if rng.chance(0.2) { hulls.vane[lane] = i32(rng.between(-1, 0)) }

  (buoy, zone) = buoys[rng.below(buoys.size)]
  (targets.x[lane], targets.y[lane], targets.zone[lane]) = (i32(buoy.x), i32(buoy.y), zone)
}

// Puts the wind near a boat's centerline, or just about anywhere.
fn shift(edit airs: Airs<lanes>, lane: Lane, heading: i32, edit rng: random.Rng) {
  angle = rng.below(2) * half_turn + [rng.between(-100, 100), rng.below(0x1_0000)][rng.below(2)]
  air = direction(u16.wrap(heading + angle)).scaled([0, 100, 16_000][rng.below(3)])
  (airs.x[lane], airs.y[lane]) = (i32(air.x), i32(air.y))
}

fn sighting(hulls: Hulls<lanes>, targets: Targets<lanes>, lane: Lane, tack: Tack) -> Sighting {
  boat = hulls.boat(lane)
  buoy = Point { x: targets.x[lane], y: targets.y[lane] }
  next_buoy = if targets.zone[lane] == 0 { none } else { buoy }
  Sighting { position: boat.position, heading: boat.heading, tack: tack.side, next_buoy }
}

fn Hails.position(self, hulls: Hulls<lanes>, lane: Lane) -> Point? {
  if not @is_hailed(lane) { return none }
  (x, y) = @offset(lane)
  Point { x: hulls.x[lane] + x, y: hulls.y[lane] + y }
}

test "a row's penalties and hails are the plain umpire's" (seed: u32) {
  var rng = random.new(seed)
  var hulls = Hulls<lanes> {}
  var targets = Targets<lanes> {}
  var encounters = List<Encounters<lanes>>.filled(lanes, [0; lanes]), penalties = List<Penalty>()
  spacing = [100, 350, 1000, 2000][rng.below(4)]
  for lane in 0..lanes { hop(edit hulls, edit targets, lane, spacing, edit rng) }

  var situations = Situations<lanes>(hulls)
  var airs = Airs<lanes> {}, tacks = hulls.vane.map(vane => Tack(i16(vane)))
  var plain = Umpire(List.filled_by(lanes, lane => sighting(hulls, targets, lane, tacks[lane])))
  for tick in 1..=80 {
    for lane in 0..lanes {
      if rng.chance(0.05) { hop(edit hulls, edit targets, lane, spacing, edit rng) }
      if rng.chance(0.05) { shift(edit airs, lane, hulls.heading[lane], edit rng) }
      lean = lean_in(Vector { x: airs.x[lane], y: airs.y[lane] }, u16(hulls.heading[lane]))
      tacks[lane] = tacks[lane].after(lean, i16(hulls.vane[lane]))
      plain.sight(lane, sighting(hulls, targets, lane, tacks[lane]), tick)
    }

    plain.judge(tick)
    situations.sight(hulls, airs, targets, first_lanes(lanes), tick)
    var hails = Hails<lanes>()
    for other, edit row in encounters {
      offsets = hulls.offsets(hulls, _ => other)
      near = within_hail(offsets) & ~only(other)
      for_each_lane(judge(edit row, near, offsets, situations, situations, _ => other), own => {
        if own < other {
          penalties.push(penalty_for(standing_ruling(row[own]), own, other, tick))
        }
      })

      hails.hail_own(row, offsets)
    }

    for lane in 0..lanes { expect hails.position(hulls, lane) == plain.hail(lane) }
  }

  expect penalties == plain.penalties
}

test "the other boat's hail comes from the opposite way" (x: i16, y: i16) {
  (east, north) = (i32(x) % 8001, i32(y) % 8001)
  var hails = Hails<lanes>()
  hails.hail_other([port_tack; lanes], [pair(east, north); lanes])
  expect hails.is_hailed(0) and hails.offset(0) == (-east, -north)
}

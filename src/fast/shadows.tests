import random
import ../geometry { Point, Vector }
import ../plain/wind { shadow_reach, shelter }
import ./rows { first_lanes, lanes }

test "a row of boats keeps what the plain shadows leave of its wind" (seed: u32) {
  var rng = random.new(seed), hulls = Hulls<lanes> {}, sails = Sails<lanes>()
  side = [300, 6000, 20_000, 200_000][rng.below(4)]
  for lane in 0..lanes {
    hulls.launch(lane, Point { x: rng.below(side), y: rng.below(side) }, u16(rng.below(0x1_0000)))
    hulls.vane[lane] = i32(rng.between(-0x8000, 0x7fff))
  }

  sails.trim(hulls)
  var shade = Shade<lanes>()
  for other in 0..lanes {
    shade.add(first_lanes(lanes), hulls.offsets(hulls, _ => other), :to_sail, sails, _ => other)
  }

  airs = shade.sheltered(Airs<lanes> { x: [-16_000; lanes], y: [777; lanes] })
  for lane in 0..lanes {
    var taken = 0
    for other in 0..lanes {
      (boat, sail) = (hulls.boat(lane), hulls.boat(other))
      if boat.position.is_within(shadow_reach, sail.position) {
        taken = max(taken, shelter(sail.position.to(boat.position), sail.downwind()))
      }
    }

    expect Vector { x: airs.x[lane], y: airs.y[lane] }
      == Vector { x: -16_000, y: 777 }.scaled(unit - taken)
  }
}

import random
import ../geometry { direction }
import ./rows { first_lanes }

fn scattered<n>(edit rng: random.Rng, corner: Point) -> Hulls<n> {
  var hulls = Hulls<n> {}
  for lane in 0..n {
    hulls.launch(lane, Point { x: rng.between(0, corner.x), y: rng.between(0, corner.y) }, 0)
  }

  hulls
}

fn any_corner(edit rng: random.Rng) -> Point {
  side = [1000, 100_000, 100_000, max_coordinate][rng.below(4)]
  Point { x: side, y: side }
}

// Every gust has been replaced by the end of these.
const ticks = 620

test "a sky's winds are the plain ones" (weather: Weather, seed: u32) {
  var rng = random.new(seed)
  corner = any_corner(edit rng)
  var sky = Sky(weather, corner), plain = Wind(weather, corner)
  for tick in 0..ticks {
    if tick % 100 == 0 {
      hulls = scattered<lanes>(edit rng, corner)
      airs = sky.at(hulls, first_lanes(lanes))
      for k in 0..lanes {
        expect Vector { x: airs.x[k], y: airs.y[k] } == plain.at(hulls.position(k))
        expect sky.at_point(hulls.position(k)) == plain.at(hulls.position(k))
      }
    }

    sky.advance()
    plain.advance()
  }
}

test "each of a heat's skies has its own seed's winds" (weather: Weather, seed: u32) {
  var rng = random.new(seed)
  (corner, lane) = (any_corner(edit rng), rng.below(heat_size))
  few = Weather { ..weather, gusts: weather.gusts % 16 }
  var skies = Skies(few, corner)
  var plain = Wind(Weather { ..few, seed: few.seed +% u64(lane) }, corner)
  for tick in 0..ticks {
    if tick % 20 == 0 {
      hulls = scattered<heat_size>(edit rng, corner)
      airs = skies.at(hulls, first_lanes(heat_size))
      expect Vector { x: airs.x[lane], y: airs.y[lane] } == plain.at(hulls.position(lane))
    }

    skies.advance()
    plain.advance()
  }
}

test "a gust's weight is right on both sides of each ring" {
  var gusts = Gusts<lanes> {}
  for radius in 12_000..=30_000 by 7 {
    gusts.put(0, Gust { ..no_gust, radius, strength: unit })
    for ring in 1..=rings {
      edge = (ring * radius * radius).ceil_div(rings)
      expect gusts.weight(0, i32(edge - 1)) == falloff[ring - 1]
      expect gusts.weight(0, i32(edge)) == (falloff.get(ring) else 0)
    }
  }
}

test "a gust's strength is right at every age, for every lifetime" {
  for seconds in 30..=60 {
    var gusts = Gusts<lanes> {}
    for _ in 0..seconds * 10 {
      gusts.advance(Vector { x: 0, y: 0 }, _ => Gust { ..no_gust, lifetime: seconds * 10 })
      expect gusts.strength[0] == direction(u16(Int(gusts.age[0]) * half_turn / (seconds * 10))).x
    }
  }
}

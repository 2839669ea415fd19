// A second opinion on a race, which is worked out from README.md's rules, the weather and the
// tracks.
//
// It shares no code with the umpire or the rules, and looks back over each track where they keep a
// running state. It does take the directions from `geometry`, the roundings from a Voyage and the
// gusts from a Wind.

import ./course { Course }
import ./geometry { Point, direction, half_turn }
import ./plain/rules { Rule }
import ./plain/voyage { Voyage }
import ./plain/wind { Weather, Wind }
import ./report { Report }
import ./tracks { Fix }

pub data Call { tick: Int, rule: Rule, offender: Int, priority: Int }

// A boat at the end of a tick.
data Seen {
  boat: Int,
  fix: Fix,
  is_on_port: Bool,
  tacked_at: Int?,    // the tick of its last tack, if that was in the last 2 s
  rooms: List<Room>,  // from the oldest to the newest
}

// A buoy whose zone a boat holds, and the tick in which it got there.
data Room { buoy: Point, tick: Int }

fn squared_gap(a: Point, b: Point) -> Int { (a.x - b.x).pow(2) + (a.y - b.y).pow(2) }

// How far the open wind is to starboard of the boat's centerline, at each fix.
fn leans(course: Course, weather: Weather, track: [Fix]) -> List<Int> {
  var wind = Wind(weather, course.far_corner), found = List<Int>()
  for fix in track {
    angle = Int(wind.at(fix.position).scaled(-16_384).bearing() -% fix.heading)
    from_line = min(angle % half_turn, half_turn - angle % half_turn)
    found.push(if angle < half_turn { from_line } else { -from_line })
    wind.advance()
  }

  found
}

// Whether the boat is on port tack at each fix but the last. A fix has the vane that the boat
// sailed by, so the vane at the end of a tick is in the next one.
fn port_tacks(course: Course, weather: Weather, track: [Fix]) -> List<Bool> {
  lean = leans(course, weather, track)
  var found: List<Bool> = [track[0].vane < 0]
  for tick in 1..track.size - 1 {
    // Both angles are toward the side that it wasn't on.
    was_port = found[tick - 1]
    sense = if was_port { 1 } else { -1 }
    (over, toward) = (sense * lean[tick], sense * (lean[tick] - lean[tick - 1]))
    vane_is_over = (track[tick + 1].vane < 0) != was_port
    found.push(
      was_port != (over > 45 or (over >= max(-45, -toward) and toward > 0 and vane_is_over))
    )
  }

  found
}

// Item n is for tick n + 1.
fn sightings(course: Course, weather: Weather, boat: Int, track: [Fix]) -> List<Seen> {
  is_on_port = port_tacks(course, weather, track)
  var seen = List<Seen>(), voyage = Voyage(course), rooms = List<Room>()
  for tick in 1..track.size - 1 {
    position = track[tick].position
    voyage.follow(course, track[tick - 1].position, position, tick)
    rooms.retain(room => squared_gap(position, room.buoy) <= 4000 * 4000)
    if course.buoys.get(voyage.buoys()) is some(next)
        and squared_gap(position, next.position) <= 4000 * 4000
        and not rooms.any(room => room.buoy == next.position) {
      rooms.push(Room { buoy: next.position, tick })
      if rooms.size > 2 { _ = rooms.remove(0) }
    }

    var tacked_at: Int? = none
    for earlier in max(tick - 19, 1)..=tick {
      if is_on_port[earlier - 1] != is_on_port[earlier] { tacked_at = earlier }
    }

    seen.push(Seen { boat, fix: track[tick], is_on_port: is_on_port[tick], tacked_at, rooms })
  }

  seen
}

// How far the other boat is ahead of this one and to its windward, in 16,384ths of a millimeter.
fn Seen.view_of(self, other: Seen) -> (Int, Int) {
  bow = direction(@fix.heading)
  (x, y) = (other.fix.position.x - @fix.position.x, other.fix.position.y - @fix.position.y)
  to_starboard = bow.y * x - bow.x * y
  (bow.x * x + bow.y * y, if @is_on_port { -to_starboard } else { to_starboard })
}

// Whether it was the second of the two boats into the one zone that they came to share last.
fn Seen.came_second(self, other: Seen) -> Bool {
  entries = @rooms.filter_map(own => {
    theirs = try other.rooms.first_where(room => room.buoy == own.buoy)
    (own.tick, theirs.tick)
  })

  last_shared = entries.map(((own, theirs)) => max(own, theirs)).max() else return false
  latest = entries.filter(((own, theirs)) => max(own, theirs) == last_shared)
  latest.size == 1 and latest[0].0 > latest[0].1
}

// Each rule in its order, with whether it tells this boat to keep clear of the other.
fn Seen.duties(self, other: Seen) -> List<(Rule, Bool)> {
  [
    (:tacking, (@tacked_at else 0) > (other.tacked_at else 0)),
    (:buoy_room, @came_second(other)),
    (:port_tack, @is_on_port and not other.is_on_port),
    (:overtaking, other.view_of(self).0 < -1000 * 16_384),
    (:windward_boat, other.view_of(self).1 > @view_of(other).1),
  ]
}

fn verdict(a: Seen, b: Seen, tick: Int) -> Call? {
  theirs = b.duties(a)
  for at, (rule, keeps_clear) in a.duties(b) {
    if keeps_clear == theirs[at].1 { continue }
    (offender, priority) = if keeps_clear { (a.boat, b.boat) } else { (b.boat, a.boat) }
    return Call { tick, rule, offender, priority }
  }

  none
}

fn calls_between(a: [Seen], b: [Seen]) -> List<Call> {
  var calls = List<Call>(), held: Call? = none, is_clear = true
  for at in 0..min(a.size, b.size) {
    (tick, gap) = (at + 1, squared_gap(a[at].fix.position, b[at].fix.position))
    if gap > 2000 * 2000 { is_clear = true }
    if gap > 8000 * 8000 {
      held = none
      continue
    }

    // The call that's held has the last tick in which the rules weren't against it.
    match (held, verdict(a[at], b[at], tick)) {
      (some(standing), some(latest)) => {
        holder = if standing.priority == a[at].boat { a[at] } else { b[at] }
        is_forfeit = holder.tacked_at == tick or tick - standing.tick > 20
        if latest.priority == standing.priority or is_forfeit { held = latest }
      }
      (some(standing), none) => held = Call { ..standing, tick }
      (none, latest) => held = latest
    }

    if is_clear and gap <= 700 * 700 and held is some(standing) {
      calls.push(Call { ..standing, tick })
      is_clear = false
    }
  }

  calls
}

// The penalties that a race's tracks call for, in order. They can't show the tacks at the time
// limit, so that tick is left out.
pub fn calls_from_tracks(course: Course, weather: Weather, report: Report) -> List<Call> {
  seen = List.filled_by(
    report.tracks.size,
    boat => sightings(course, weather, boat, report.tracks[boat]),
  )
  var calls = List<Call>()
  for second in 0..seen.size {
    for first in 0..second { calls.append(calls_between(seen[first], seen[second])) }
  }

  calls.sorted_by(call => call.tick)
}

// The umpire follows each pair of boats that are close, and remembers which one has priority.

import ../course { largest_fleet }
import ../geometry { Angle, Point }
import ./boat { Side }
import ./rules { Party, Rule, Ruling, Situation, Zone, boat_length, right_of_way, tacking_ticks }
import ./wind { ticks_per_second }

// These distances are between the boats' centers, or from a boat's center to a buoy.
pub const contact_distance = 700
pub const clear_distance = 2 * boat_length  // Boats that have touched are clear again beyond this.
pub const zone_radius = 4 * boat_length
pub const hailing_distance = 8 * boat_length

// A boat that loses priority keeps it for this long, so that it has time to respond.
pub const response_ticks = 2 * ticks_per_second

// The boats are numbered by their places in the list of entries.
pub type Penalty {
  pub readonly tick: Int,
  pub readonly rule: Rule,
  pub readonly offender: Size,
  pub readonly priority: Size,
}
  claim @offender != @priority

// What the umpire remembers about one pair of boats.
pub data Encounter {
  standing: Ruling? = none,
  contested_ticks: Int = 0,    // how long the rules have favored the other boat
  is_penalized: Bool = false,  // whether the contact that they're in has been dealt with
}

// Which of a pair's boats have tacked or gybed in this tick.
pub data Tacks { first: Bool, second: Bool }

fn Tacks.include(self, party: Party) -> Bool {
  claim result == ((party is :first and @first) or (party is :second and @second))

  if party is :first { @first } else { @second }
}

// Takes in what the rules say now.
fn Encounter.review(edit self, latest: Ruling?, tacks: Tacks) {
  // A ruling only ever comes from the rules.
  claim @standing == latest or @standing == old @standing
  claim if old @standing is none { @standing == latest }
  claim @is_penalized == old @is_penalized

  // Priority is never snatched away. A boat loses it by its own tack, or after time to respond.
  claim if old @standing is some(before) {
    @standing is some(after)
      and (after.priority == before.priority
        or tacks.include(before.priority)
        or old @contested_ticks >= 20)
  }

  // Nor does it outlast those, whichever rule it is that now tells the boats apart.
  claim if old @standing is some(before)
      and (tacks.include(before.priority) or old @contested_ticks >= 20) {
    latest is none or @standing == latest
  }

  // That time is counted a tick at a time, and only while the rules stay against the holder.
  claim if latest is some(ruling) and @standing?.priority != ruling.priority {
    @contested_ticks == old @contested_ticks + 1
  } else {
    @contested_ticks == 0
  }

  if latest is some(ruling)
      and @standing is some(held)
      and ruling.priority != held.priority
      and not tacks.include(held.priority)
      and @contested_ticks < response_ticks {
    @contested_ticks += 1
    return
  }

  if latest is not none { @standing = latest }
  @contested_ticks = 0
}

// Returns the ruling that was broken, once for each contact.
fn Encounter.foul(edit self, distance_squared: Int) -> Ruling? {
  claim result
    == if distance_squared <= 700 * 700 and not old @is_penalized { @standing } else { none }
  claim @is_penalized
    == (result is not none or (old @is_penalized and distance_squared <= 2000 * 2000))
  claim @standing == old @standing and @contested_ticks == old @contested_ticks

  if distance_squared > clear_distance * clear_distance { @is_penalized = false }
  if @is_penalized or distance_squared > contact_distance * contact_distance { return none }
  @is_penalized = @standing is not none
  @standing
}

// What a tick makes of a pair that's within hail, and the ruling that it breaks, if any. The
// judges' rows are proved to agree with this.
pub fn Encounter.judged(
  self,
  latest: Ruling?,
  tacks: Tacks,
  distance_squared: Int,
) -> (Encounter, Ruling?) {
  var encounter = self
  encounter.review(latest, tacks)
  broken = encounter.foul(distance_squared)
  (encounter, broken)
}

pub fn penalty_for(broken: Ruling, first: Size, second: Size, tick: Int) -> Penalty {
  proved require first != second
  claim result.rule == broken.rule and result.tick == tick
  claim if broken.priority is :first {
    result.priority == first and result.offender == second
  } else {
    result.priority == second and result.offender == first
  }

  (priority, offender) = if broken.priority is :first { (first, second) } else { (second, first) }
  Penalty { tick, rule: broken.rule, offender, priority }
}

// What the umpire sees of a boat in one tick.
pub data Sighting { position: Point, heading: Angle, tack: Side, next_buoy: Point? = none }

fn Sighting.situation(self) -> Situation {
  Situation { position: @position, heading: @heading, tack: @tack }
}

pub type Umpire {
  situations: List<Situation?>,  // It's none for a boat that isn't racing.
  encounters: List<Encounter>,   // for the pairs (0, 1), (0, 2), (1, 2), (0, 3) and so on
  hails: List<Point?>,
  pub readonly penalties: List<Penalty> = [],
}
  claim @hails.size == @situations.size <= largest_fleet
  claim @encounters.size == @situations.size * (@situations.size - 1) / 2
  claim every foul in @penalties { foul.offender < @situations.size }
  claim every seen in @situations { 0 <= (seen?.unsettled_ticks else 0) <= tacking_ticks }

pub spec fn Umpire.size(self) -> Int { @situations.size }

spec fn Umpire.entered(self, boat: Int, buoy: Point) -> Int? {
  situation = try @situations.get(boat)
  (try situation).entered(buoy)
}

// It notes the tack that each boat starts on. Zones and priority wait for the first tick's end.
pub fn Umpire.new(starts: [Sighting]) -> Umpire {
  require starts.size <= largest_fleet
  claim result.size() == starts.size

  Umpire {
    situations: starts.map(seen => some(seen.situation())),
    encounters: List.filled(starts.size * (starts.size - 1) / 2, Encounter {}),
    hails: List.filled(starts.size, none),
  }
}

// Call this for each boat that's racing, and then `judge`.
pub fn Umpire.sight(edit self, boat: Size, seen: Sighting, tick: Int) {
  // A boat is in its next buoy's zone from when it comes within 4 m, whatever other zone it's in.
  claim if seen.next_buoy is some(buoy) and seen.position.is_within(4000, buoy) {
    @entered(boat, buoy) == ((old self).entered(boat, buoy) else tick)
  }

  // It has just changed tack if it's seen on the other one, in whichever tick.
  claim if (old @situations)[boat] is some(before) {
    (@situations[boat]?.unsettled_ticks == tacking_ticks) == (seen.tack != before.tack)
  }

  // It enters no other zone, and holds none from farther away.
  claim every buoy: Point {
    if @entered(boat, buoy) is some(since) {
      seen.position.is_within(4000, buoy)
        and (buoy == seen.next_buoy or since == (old self).entered(boat, buoy))
    }
  }

  var now = seen.situation()
  if @situations[boat] is some(before) {
    now.unsettled_ticks = if before.tack != seen.tack {
      tacking_ticks
    } else {
      max(before.unsettled_ticks - 1, 0)
    }

    // A boat keeps its room until it leaves the zone, even once it has rounded the buoy.
    now.newer_zone = unless_left(before.newer_zone, seen.position)
    now.older_zone = unless_left(before.older_zone, seen.position)
  }

  if seen.next_buoy is some(buoy)
      and seen.position.is_within(zone_radius, buoy)
      and now.entered(buoy) is none {
    if now.newer_zone is not none { now.older_zone = now.newer_zone }
    now.newer_zone = Zone { buoy, entered: tick }
  }

  @situations[boat] = now
}

fn unless_left(held: Zone?, position: Point) -> Zone? {
  if held is some(zone) and position.is_within(zone_radius, zone.buoy) { zone } else { none }
}

// A boat that has finished leaves the water.
pub fn Umpire.dismiss(edit self, boat: Size) { @situations[boat] = none }

pub fn Umpire.judge(edit self, tick: Int) {
  claim never panics

  @hails.fill(none)
  for second in 1..@situations.size {
    b = @situations[second] else continue
    for first in 0..second {
      a = @situations[first] else continue
      edit encounter = @encounters[second * (second - 1) / 2 + first]
      distance_squared = a.position.to(b.position).length_squared()
      if distance_squared > hailing_distance * hailing_distance {
        encounter = Encounter {}
        continue
      }

      tacks = Tacks {
        first: a.unsettled_ticks == tacking_ticks,
        second: b.unsettled_ticks == tacking_ticks,
      }

      (now, foul) = encounter.judged(right_of_way(a, b), tacks, distance_squared)
      encounter = now
      if foul is some(broken) { @penalties.push(penalty_for(broken, first, second, tick)) }

      ruling = encounter.standing else continue
      match ruling.priority {
        :first => keep_nearest(edit @hails[second], b.position, a.position)
        :second => keep_nearest(edit @hails[first], a.position, b.position)
      }
    }
  }
}

// A tie goes by position, so that the boats' numbers have no effect on the race.
fn keep_nearest(edit nearest: Point?, own: Point, other: Point) {
  if nearest is some(known)
      and (own.to(known).length_squared(), known.x, known.y)
        <= (own.to(other).length_squared(), other.x, other.y) {
    return
  }

  nearest = other
}

// Where the nearest boat is that this one has to keep clear of, if any is within hail.
pub fn Umpire.hail(self, boat: Size) -> Point? { @hails[boat] }

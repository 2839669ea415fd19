import ../geometry { degrees }
import ../samples { at }

// The wind is from the north in all of these.
fn sailing(x: Int, y: Int, heading: Int) -> Situation {
  tack: Side = if heading < 0 { :starboard } else { :port }
  Situation { position: at(x, y), heading: degrees(heading), tack }
}

test "port tack gives way to starboard" {
  expect right_of_way(sailing(10, 10, 45), sailing(12, 10, -45))
    == Ruling { rule: :port_tack, priority: :second }
}

test "on the same tack, the boat that's astern gives way, even if it's to leeward" {
  expect right_of_way(sailing(12, 11, 90), sailing(10, 10, 90))
    == Ruling { rule: :overtaking, priority: :first }
}

test "side by side, the windward boat gives way, on either tack" {
  heading = each(90, -90)
  expect right_of_way(sailing(10, 11, heading), sailing(10, 10, heading))
    == Ruling { rule: :windward_boat, priority: :second }
}

test "on a run, the windward boat is the one on the side that the wind comes over" {
  expect right_of_way(sailing(10, 10, 175), sailing(11, 10, 175))
    == Ruling { rule: :windward_boat, priority: :first }
}

test "the first boat into a buoy's zone has room there, even on port tack" {
  early = Situation { ..sailing(10, 10, 45), newer_zone: Zone { buoy: at(11, 12), entered: 5 } }
  late = Situation { ..sailing(12, 10, -45), newer_zone: Zone { buoy: at(11, 12), entered: 6 } }
  expect right_of_way(early, late) == Ruling { rule: :buoy_room, priority: :first }

  elsewhere = Situation { ..late, newer_zone: Zone { buoy: at(15, 10), entered: 6 } }
  expect right_of_way(early, elsewhere)?.rule == :port_tack
}

// The boat with room, if two boats entered the zones of two buoys in these ticks.
fn room_at_two_buoys(first: (Int, Int), second: (Int, Int)) -> Party? {
  ruling =
    try right_of_way(in_zones(sailing(10, 10, 45), first), in_zones(sailing(12, 10, -45), second))
  if ruling.rule is :buoy_room { ruling.priority } else { none }
}

fn in_zones(boat: Situation, entered: (Int, Int)) -> Situation {
  zones = [
    Zone { buoy: at(11, 12), entered: entered.0 },
    Zone { buoy: at(11, 8), entered: entered.1 },
  ].sorted_by(zone => zone.entered)
  Situation { ..boat, older_zone: zones[0], newer_zone: zones[1] }
}

test "of two shared zones, only the one that the boats came to share later counts" {
  expect room_at_two_buoys((1, 9), (2, 8)) == :second
  expect room_at_two_buoys((2, 8), (1, 9)) == :first
  expect room_at_two_buoys((1, 2), (9, 8)) == :first
  expect room_at_two_buoys((1, 9), (8, 2)) == :second
}

test "nobody has room if both entered the later zone, or came to share both, in one tick" {
  expect room_at_two_buoys((1, 9), (2, 9)) is none
  expect room_at_two_buoys((1, 9), (9, 2)) is none
}

test "the boat that tacked last gives way, even on starboard" {
  tacker = Situation { ..sailing(12, 10, -45), unsettled_ticks: 9 }
  other = Situation { ..sailing(10, 10, 45), unsettled_ticks: each(0, 8) }
  expect right_of_way(tacker, other) == Ruling { rule: :tacking, priority: :second }
}

test "nobody has priority in a dead heat" {
  expect right_of_way(sailing(10, 10, 90), sailing(10, 10, 90)) is none
}

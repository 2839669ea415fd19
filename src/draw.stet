// Who starts where in each race of a series. A round has as many races as there are entries.

import random

// The entry that has each berth in a race, from the start line's `from` end. Races count from 0.
pub fn lineup(seed: u64, entries: Size, race: Size) -> List<Size> {
  claim has_each_entry_once(result, entries)
  claim never panics

  if entries == 0 { return [] }

  (order, turn) = (opening_order(seed, entries, race / entries), race % entries)
  order[turn..] + order[..turn]
}

// The lineup of a round's first race.
fn opening_order(seed: u64, entries: Size, round: Size) -> List<Size> {
  claim has_each_entry_once(result, entries)

  var order = List.filled_by(entries, entry => Size(entry))
  if round > 0 {
    // Each round has a generator of its own, so that a race needs none of those before it.
    var rng = random.stream(seed, round)
    rng.shuffle(edit order)
  }

  order
}

pub spec fn has_each_entry_once(order: [Size], entries: Int) -> Bool {
  order.size == entries
    and order.all_distinct(entry => entry)
    and (every entry in order { entry < entries })
    and every entry in 0..entries { order.has(entry) }
}

// In each whole round, an entry starts from each berth in exactly one race.
pub proof fn a_round_is_fair(seed: u64, entries: Size, round: Size, entry: Size, berth: Size) {
  require entry < entries, berth < entries, (round + 1) * entries <= 1 << 56

  spec first = round * entries
  claim any turn in 0..entries {
    every other in 0..entries {
      (lineup(seed, entries, first + other)[berth] == entry) == (other == turn)
    }
  }

  order = opening_order(seed, entries, round)
  place = order.find(entry) else return
  turn = if place >= berth { place - berth } else { place - berth + entries }
  prove every other in 0..entries {
    (lineup(seed, entries, first + other)[berth] == entry) == (other == turn)
  } by {
    prove (first + other) / entries == round and (first + other) % entries == other
  }
}

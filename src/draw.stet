// Who starts where in each race of a series.

// The entry that has each berth in a race, from the start line's `from` end. Races count from 0.
pub fn lineup(entries: Size, race: Size) -> List<Size> {
  claim has_each_entry_once(result, entries)
  claim never panics

  if entries == 0 { return [] }

  (order, turn) = (List.filled_by(entries, entry => Size(entry)), race % entries)
  order[turn..] + order[..turn]
}

pub spec fn has_each_entry_once(order: [Size], entries: Int) -> Bool {
  order.size == entries
    and (every entry in order { entry < entries })
    and every entry in 0..entries { order.has(entry) }
}

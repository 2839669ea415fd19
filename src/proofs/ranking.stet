// Why sorting the rows and numbering them from the top gives each its rank.

part of ranking

// If just the first n are true, that's how many are.
proof fn count_of_first(flags: [Bool], n: Int) {
  require 0 <= n <= flags.size, every at, flag in flags { flag == (at < n) }
  claim flags.count(flag => flag) == n
}

spec fn are_best_first(rows: [Row]) -> Bool {
  every later, row in rows {
    every earlier in 0..later {
      not row.did_better(rows[earlier])
        and (rows[earlier].did_better(row) or rows[earlier].entry < row.entry)
    }
  }
}

spec fn are_comparable(a: Row, b: Row, c: Row) -> Bool {
  not (a.did_better(b) and b.did_better(a))
    and (not a.did_better(c) or a.did_better(b) or b.did_better(c))
}

proof fn any_rows_are_comparable(a: Row, b: Row, c: Row) { claim are_comparable(a, b, c) }

// The rows that did better than one are just those above its rank.
spec fn has_rank(rows: [Row], at: Int, rank: Int) -> Bool {
  1 <= rank <= at + 1 <= rows.size
    and every other, row in rows { row.did_better(rows[at]) == (other < rank - 1) }
}

proof fn next_rank(rows: [Row], at: Int, above: Int) {
  require are_best_first(rows), 0 <= at < rows.size
  require if at == 0 { above == 1 } else { has_rank(rows, at - 1, above) }

  spec rank = if at > 0 and rows[at - 1].did_better(rows[at]) { at + 1 } else { above }
  claim has_rank(rows, at, rank)
}

proof fn ranks_are_in_order(rows: [Row]) {
  require are_best_first(rows), every at, row in rows { has_rank(rows, at, row.rank) }
  claim is_in_rank_order(rows)

  prove every row in rows { row.rank == 1 + rows.count(other => other.did_better(row)) } by {
    count_of_first(rows.map(other => other.did_better(row)), row.rank - 1)
  }
}

// What each stage of `link` passes on to the next, for the proof of its claims.
part of limit_rows

// `named` has the numbers of the first rows' entries, which are all different.
spec fn are_named(named: [Int], entries: [Entry], rows: [LimitRow]) -> Bool {
  named.size <= rows.size and every at in 0..named.size {
    0 <= named[at] < entries.size
      and entries[named[at]].name == rows[at].name
      and every earlier in 0..at { named[earlier] != named[at] }
  }
}

// Any figure that keeps the limit keeps the row too.
spec fn is_as_strict(limit: Limit, row: LimitRow, forecast: Number) -> Bool {
  every figure: Int {
    every parts: Int {
      if parts > 0 and limit.is_kept_by(figure, parts) { keeps_row(row, forecast, figure, parts) }
    }
  }
}

// The entry of each of the first `count` rows has a limit that's as strict as that row.
spec fn are_as_strict(
  limits: Limits,
  entries: [Entry],
  rows: [LimitRow],
  named: [Int],
  count: Int,
) -> Bool {
  named.size == rows.size
    and are_named(named, entries, rows)
    and count <= rows.size
    and every at in 0..count {
      limits.get(named[at]) is some(limit)
        and is_as_strict(limit, rows[at], entries[named[at]].forecast)
    }
}

// Each limit is the one that its entry gets from one of the first `count` rows.
spec fn come_from_rows(
  limits: Limits,
  entries: [Entry],
  rows: [LimitRow],
  named: [Int],
  count: Int,
) -> Bool {
  named.size == rows.size
    and are_named(named, entries, rows)
    and count <= rows.size
    and every entry, limit in limits {
      any at in 0..count {
        named[at] == entry and is_limit_of(limit, rows[at], entries[entry].forecast)
      }
    }
}

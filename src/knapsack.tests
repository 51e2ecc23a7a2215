type Small = Int where 0 <= it <= 3
data Row { size: Small, gain: Small, late_days: Small = 0, drops: Small = 0 }
type Rows = List<Row> where it.size <= 3
type Table = List<Rows> where it.size <= 4

fn menus_of(table: [List<Row>]) -> List<Menu<Row>> {
  table.map(rows => rows.map(row => {
    tally = Tally {
      size: whole(row.size),
      gain: whole(row.gain),
      late_days: row.late_days,
      drops: row.drops,
    }

    Frozen.of(Offer { item: row, tally })
  }))
}

fn every_selection(table: [List<Row>]) -> List<List<Row>> {
  first = table.first() else return [[]]
  rests = every_selection(table[1..])
  first.flat_map(row => rests.map(rest => rest + [row]))
}

test "no selection within the limits scores higher" (table: Table, days: Small, drops: Small) {
  lists = table.map(rows => copy rows[..])
  allowed = every_selection(lists).filter(rows => {
    rows.sum(row => row.size) > 0
      and rows.sum(row => row.late_days) <= days
      and rows.sum(row => row.drops) <= drops
  })

  winner = best(menus_of(lists), Limits { late_days: days, drops }) else {
    expect allowed.is_empty()
    return
  }

  gain = winner.offers.sum(offer => offer.item.gain)
  size = winner.offers.sum(offer => offer.item.size)
  expect winner.tally.gain == whole(gain) and winner.tally.size == whole(size)
  for rows in allowed {
    expect rows.sum(row => row.gain) * size <= gain * rows.sum(row => row.size)
  }
}

test "nothing is spent on a tie" {
  free = Row { size: 2, gain: 2 }
  rows: List<Row> = [
    Row { size: 1, gain: 1, late_days: 1 },
    Row { size: 1, gain: 1, drops: 1 },
    free,
  ]
  winner = best(menus_of([rows]), Limits { late_days: 3, drops: 3 })
  expect winner?.offers.first()?.item == free
}

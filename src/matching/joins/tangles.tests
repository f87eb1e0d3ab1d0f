import ../../helpers { row }

// Pairs the uses of each letter in order, and returns each old use's partner once that's weighed.
fn partners(old_row: Str, new_row: Str) -> List<Int?> {
  var pairing = Pairing(row(old_row), row(new_row))
  for at in 0..old_row.size {
    for now in 0..new_row.size {
      if pairing.olds.can_pair(at, pairing.news, now) { pairing.pair(at, now) }
    }
  }

  _ = keep_most_joins(edit pairing)
  List.filled_by(old_row.size, at => pairing.olds.partner(at).map(now => Int(now)))
}

fn tangles_of(old_row: Str, new_row: Str) -> List<Tangle> {
  find_tangles(pair_unique_uses(row(old_row), row(new_row)))
}

test "uses that compete for no join are in different tangles" {
  expect tangles_of("PsQRsT", "PsQRsU")
    == [Tangle { old_joins: [0, 1], new_joins: [0, 1] }, Tangle { old_joins: [3], new_joins: [3] }]
  expect tangles_of("PstQRstT", "PstQRstU").size == 1
  expect tangles_of("PsQsR", "XsYsZ").is_empty()
}

test "a use that keeps no join takes the partner that another gave up" {
  expect partners("PsQsR", "sRXsY") == [none, 3, none, 0, 1]
}

test "order breaks a tie, and nothing changes if that ties too" {
  expect partners("AsBCsD", "CsBAsD") == [3, 1, 2, 0, 4, 5]
  expect partners("sABCsD", "BCXsA") == [3, 4, 0, 1, none, none]
  expect partners("sADBCsE", "DBCsA") == [none, 4, 0, 1, 2, 3, none]
  expect partners("PsQsR", "PsR") == [0, 1, none, none, 2]
}

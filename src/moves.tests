import ./helpers { changes_between }

fn moves_between(old_cut: Str, new_cut: Str) -> List<Move> {
  changes_between(old_cut, new_cut)
    .filter_map(change => if change is :move(move) { move } else { none })
}

test "a shot that's only shifted by an earlier change hasn't moved" {
  expect moves_between("A B C", "X A:0-10 C").is_empty()
}

test "the shorter footage is what moves" {
  expect moves_between("A B C:0-10", "C:0-10 A B") == [Move { from: 200, length: 10, to: 0 }]
  expect moves_between("A:0-10 B C", "B C A:0-10") == [Move { from: 0, length: 10, to: 200 }]
}

test "a scene moves as one, with the footage that it's about to lose" {
  expect moves_between("L:0-900 A B C", "A:20-100 X C:0-80 L:0-900")
    == [Move { from: 900, length: 300, to: 0 }]
}

test "each move starts from the cut that the last one left" {
  expect moves_between("A L:0-900 B", "B L:0-900 A")
    == [Move { from: 1000, length: 100, to: 0 }, Move { from: 100, length: 100, to: 1000 }]
}

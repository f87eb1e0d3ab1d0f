import ./helpers { cut, extend, insert, move, remove, replace_with, trim }

expect make_changes(cut("A B C"), [move(0, 100, 200)]) == cut("B C A")
expect make_changes(cut("A B C"), [move(150, 100, 0)]) == cut("B:50-100 C:0-50 A B:0-50 C:50-100")
expect make_changes(cut("A B"), [trim(90, :tail, "A:90-100")]) == cut("A:0-90 B")
expect make_changes(cut("A B"), [extend(100, :tail, "A:100-110")]) == cut("A:0-110 B")
expect make_changes(cut("A:0-50 A:50-100 B"), [remove(0, "A")]) == cut("B")
expect make_changes([], [insert(0, "A")]) == cut("A")
expect make_changes(cut("A"), [replace_with(40, "A:40-60", "B")]) == cut("A:0-40 B A:60-100")

test "a position is in the cut that the earlier changes left" {
  expect make_changes(cut("A B C"), [remove(0, "A"), remove(100, "C"), insert(0, "D")])
    == cut("D B")
}

test "a change that doesn't fit is refused" {
  far = each(Int.min_value(), -1, 201, Int.max_value())
  misfit = each(
    insert(far, "C"),
    move(far, 1, 0),
    move(0, far, 0),
    move(0, 1, far),
    move(0, 100, 101),
    remove(0, "B"),
    remove(100, "B:0-101"),
    trim(1, :head, "A:0-10"),
    replace_with(0, "B", "C"),
  )

  expect make_changes(cut("A"), [insert(100, "B"), misfit]) fails DoesNotFit { index: 1 }
}

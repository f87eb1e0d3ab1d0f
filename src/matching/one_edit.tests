import ../helpers { row }

// Returns the rows that one move makes of this one, and the fewest uses that have to move for each.
fn moves_of(labels: [u8]) -> Map<List<u8>, Int> {
  var rows = Map<List<u8>, Int>()
  for start in 0..labels.size {
    for middle in start..labels.size {
      for end in middle..=labels.size {
        moved = labels[..start] + labels[middle..end] + labels[start..middle] + labels[end..]
        rows[moved] = min(rows.get(moved) else labels.size, min(middle - start, end - middle))
      }
    }
  }

  rows
}

fn binary(number: Int, size: Int) -> List<u8> {
  List.filled_by(size, bit => u8((number >> bit) & 1))
}

test "every move in a row of two labels is found, and moves the fewest uses that it can" {
  size = each(1..=9)
  for number in 0..1 << size {
    olds = binary(number, size)
    for news, fewest in moves_of(olds) {
      runs = read_as_one_edit(row(olds), row(news)) else panic("{olds} to {news} is missed")
      in_new_order = runs.sorted_by(run => run.new_start)
      expect in_new_order.flat_map(run => olds[run.old_start..run.old_start + run.size].list())
        == news
      expect fewest == if runs is [_, first, second, _] { min(first.size, second.size) } else { 0 }
    }
  }
}

test "nothing else of the same size is taken for a move" {
  for old_number in 0..128 {
    olds = binary(old_number, 7)
    moved = moves_of(olds)
    for new_number in 0..128 {
      news = binary(new_number, 7)
      expect (read_as_one_edit(row(olds), row(news)) is not none) == moved.has(news)
    }
  }
}

expect read_as_one_edit(row([1, 2, 3, 4]), row([1, 3])) is none

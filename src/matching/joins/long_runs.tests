import ../../helpers { row }

fn runs(old_row: Str, new_row: Str) -> List<(Int, Int, Int)> {
  long_runs_first(row(old_row), row(new_row))
    .map(run => (Int(run.old_start), Int(run.new_start), Int(run.size)))
}

expect runs("abxabcd", "abcdyab") == [(3, 0, 4), (0, 5, 2)]
expect runs("aaaaa", "aaxaa") == [(0, 0, 2), (2, 3, 2)]
expect runs("ab", "ba") == [(0, 1, 1), (1, 0, 1)]
expect runs("ab", "").is_empty()

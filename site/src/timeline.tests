fn march(day: Int) -> Date { Date.of(2027, 3, day) else never }

type Day = Int where 1 <= it <= 31

test "the gaps are just the days in the range that no bar covers" (
  spans: List<(Day, Day)>,
  first: Day,
  last: Day,
) {
  bars = spans.map(((a, b)) => Bar {
    kind: :loan,
    who: "",
    from: march(min(a, b)),
    until: march(max(a, b)),
  })

  gaps = gaps_in(bars, march(first), march(last))
  expect gaps.all(((from, until)) => from <= until)
  for day in 1..=31 {
    is_gap = first <= day <= last and not bars.any(bar => bar.from <= march(day) <= bar.until)
    expect gaps.count(((from, until)) => from <= march(day) <= until) == if is_gap { 1 } else { 0 }
  }
}

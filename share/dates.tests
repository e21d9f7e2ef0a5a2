fn span_of(from: Str, until: Str) -> Text {
  span(Date.parse(from) else never, Date.parse(until) else never)
}

test "a span doesn't repeat what its ends share" {
  expect span_of("2027-03-01", "2027-03-01") == "1 Mar 2027"
  expect span_of("2027-03-01", "2027-03-12") == "1–12 Mar 2027"
  expect span_of("2027-01-30", "2027-12-02") == "30 Jan – 2 Dec 2027"
  expect span_of("2027-03-01", "2028-03-01") == "1 Mar 2027 – 1 Mar 2028"
}

import ./testing/days { on }

test "the day changes at midnight in Prague, in winter and in summer" {
  expect day_at(time.parse("2027-03-01T22:59:59Z") else never) == on("03-01")
  expect day_at(time.parse("2027-03-01T23:00:00Z") else never) == on("03-02")
  expect day_at(time.parse("2027-07-01T22:00:00Z") else never) == on("07-02")
}

test "a date can be from today to five years ahead" {
  check_upcoming(each(on("03-01"), Date.of(2032, 3, 1) else never), on("03-01"), "It")
  expect check_upcoming(
    each(on("02-28"), Date.of(2032, 3, 2) else never),
    on("03-01"),
    "It",
  ) fails _
}

fn on_a_thursday(line: Str, dismissed_field: Str? = none) -> List<Text> {
  report(line, dismissed_field, Date { year: 2027, month: 1, day: 7 }).lines().map(row => "{row}")
}

test "the line from the spec" {
  expect on_a_thursday("lunch with Sam 12 at noon #work") == [
    "title   lunch with Sam",
    "amount  12.00      <- 12",
    "time    12:00      <- at noon",
    "tag     work       <- #work",
  ]
}

test "numbers go to the fields that make the most of the line" {
  expect on_a_thursday("taxi in 2 days 7:30 pm for $18.50") == [
    "title   taxi",
    "day     2027-01-09 <- in 2 days",
    "time    19:30      <- 7:30 pm",
    "amount  18.50      <- for $18.50",
  ]
  expect on_a_thursday("Thursday, 12am 25:00 13pm")
    == ["title   25:00 13pm", "day     2027-01-14 <- Thursday,", "time    0:00       <- 12am"]
}

test "a dismissed time goes back to the title" {
  expect on_a_thursday("watch high noon on friday", "time")
    == ["title   watch high noon", "day     2027-01-08 <- on friday"]
}

test "a time isn't made of a score, and p.m. isn't the morning" {
  expect on_a_thursday("won 3:2") == ["title   won 3:2"]
  expect on_a_thursday("call 7:30 p.m.") == ["title   call", "time    19:30      <- 7:30 p.m."]
}

import quickentry { Span }

fn on_a_thursday(line: Str, dismissed_field: Str? = none) -> List<Text> {
  report(line, dismissed_field, Date { year: 2027, month: 1, day: 7 }).lines().map(row => "{row}")
}

test "the line from the spec" {
  expect on_a_thursday("lunch with Sam 12 at noon #work") == [
    "title   lunch with Sam",
    "amount  12.00      <- 12",
    "time    12:00      <- at noon",
    "tag     work       <- #work",
  ]
}

test "numbers go to the fields that make the most of the line" {
  expect on_a_thursday("taxi in 2 days 7:30 pm for $18.50") == [
    "title   taxi",
    "day     2027-01-09 <- in 2 days",
    "time    19:30      <- 7:30 pm",
    "amount  18.50      <- for $18.50",
  ]
  expect on_a_thursday("Thursday, 12am 25:00 13pm")
    == ["title   25:00 13pm", "day     2027-01-14 <- Thursday,", "time    0:00       <- 12am"]
}

test "a dismissed time goes back to the title" {
  expect on_a_thursday("watch high noon on friday", "time")
    == ["title   watch high noon", "day     2027-01-08 <- on friday"]
}

test "a time isn't made of a score, and p.m. isn't the morning" {
  expect on_a_thursday("won 3:2") == ["title   won 3:2"]
  expect on_a_thursday("call 7:30 p.m.") == ["title   call", "time    19:30      <- 7:30 p.m."]
}

test "a time is read as a clock shows it, however am or pm is spelled" {
  hour = each(0..24)
  half = if hour < 12 { "a" } else { "p" }
  on_the_dial = (hour + 11) % 12 + 1
  for suffix in ["{half}m", " {half}m", "{half}.m.", " {half}.m.", " {half.upper_ascii()}.M."] {
    for typed in ["{on_the_dial}{suffix}", "{on_the_dial}:00{suffix}", "{hour}:00"] {
      expect on_a_thursday(typed) == ["title   ", "time    {"{hour}:00".pad_end(10)} <- {typed}"]
    }
  }
}

test "a time's minutes are two digits, up to 59" {
  minutes = each(0..100).zero_pad(each(1..=3))
  is_time = minutes.size == 2 and minutes < "60"
  expect (on_a_thursday("7:{minutes}").size == 2) == is_time
}

test "an amount may have commas between its thousands" {
  expect on_a_thursday("rent $1,200") == ["title   rent", "amount  1200.00    <- $1,200"]
  expect on_a_thursday("rent $1,234.50") == ["title   rent", "amount  1234.50    <- $1,234.50"]
}

test "a number with a comma that doesn't group thousands is no amount" {
  typed = each(
    "1,20",
    "0,125",
    "1234,567",
    "01,200",
    "1,2345",
    "1,23,456",
    "1,234,56",
    "1.234,50",
    "1,234.500,000",
  )
  expect on_a_thursday("rent ${typed}") == ["title   rent ${typed}"]
}

test "any amount is read back, with its commas or without" (dollars: u32, cents: u8) {
  (fraction, places) = each(("", "00"), (".{(cents % 100).zero_pad(2)}", (cents % 100).zero_pad(2)))
  for whole in [Int(dollars).with_commas(), "{dollars}"] {
    for typed in ["${whole}{fraction}", "{whole}{fraction}", "for ${whole}{fraction}."] {
      expect on_a_thursday(typed)
        == ["title   ", "amount  {"{dollars}.{places}".pad_end(10)} <- {typed}"]
    }
  }
}

test "a number's commas have to be just where they'd be printed" {
  digits = each("12345678", "10000000", "01234567")[..each(1..=8)]
  for commas in 1..1 << (digits.size - 1) {
    var typed = ""
    for at, digit in digits.char_list() {
      typed.add(if (commas >> at) % 2 == 1 { "{digit}," } else { "{digit}" })
    }

    is_amount = digits.to_int() is some(number) and typed == number.with_commas()
    expect (typed, on_a_thursday("${typed}").size == 2) == (typed, is_amount)
  }
}

// Gives the title, and then each match's value and score.
fn scored(line: Str, dismissed: [Span] = []) -> Text {
  entry = planner(Date { year: 2027, month: 1, day: 7 }).parse(line, dismissed)
  taken = entry.matches.map(found => match found.value {
    :day(date) => "[{date} = {found.score}]"
    :time(clock) => "[{clock.hour}:{clock.minute.zero_pad(2)} = {found.score}]"
    :amount(money) => "[{money} = {found.score}]"
    :tag(name) => "[#{name} = {found.score}]"
  })

  entry.title + taken.join("")
}

test "the amount is the number that looks most like money" {
  expect scored("buy 2 coffees $45") == "buy 2 coffees[45.00 = 5]"
  expect scored("3 coffees 12.50") == "3 coffees[12.50 = 4]"
  expect scored("dinner for 4 at 7 $120") == "dinner for 4[7:00 = 4][120.00 = 5]"
  expect scored("gas 40 pump 6") == "gas pump 6[40.00 = 2]"
  expect scored("12.50 or ($1,200.50)") == "12.50 or[1200.50 = 5]"
  expect scored("lunch 1,200.") == "lunch[1200.00 = 2]"
}

test "a number that names something is no amount, unless it looks like money" {
  expect scored("read Chapter 7 by monday") == "read Chapter 7[2027-01-11 = 5]"
  expect scored("flight 815 $420") == "flight 815[420.00 = 5]"
  expect scored("flight 420.50") == "flight[420.50 = 0]"
}

test "a hint looks past the amount's cue, even one that's dismissed" {
  expect scored("table for 2 at 7pm") == "table for 2[19:00 = 4]"
  expect scored("room for $80") == "room[80.00 = 2]"
  expect scored("room for $80", [Span { start: 5, end: 8 }]) == "room for[80.00 = 1]"
}

test "the word after a number changes its score, and stays in the title" {
  expect scored("4 coffees 18 total") == "4 coffees total[18.00 = 4]"
  expect scored("room $90 total") == "room total[90.00 = 3]"
  expect scored("dinner for 4 people") == "dinner for 4 people"
}

test "only punctuation between a hint and the number stops the hint" {
  expect scored("(room 204)") == "(room 204)"
  expect scored("2 tickets!") == "2 tickets!"
  expect scored("book room, 204") == "book room,[204.00 = 2]"
  expect scored("room (204)") == "room[204.00 = 2]"
  expect scored("lunch 12, tickets later") == "lunch tickets later[12.00 = 2]"
}

// Gives what `scored` does, and then the text of each match's span.
fn spanned(line: Str) -> Text {
  matches = planner(Date { year: 2027, month: 1, day: 7 }).parse(line).matches
  scored(line) + matches.map(found => "<{line[found.span.start..found.span.end]}>").join("")
}

test "a match takes the separator before it, or before its cue" {
  expect spanned("pay rent - tomorrow - $1,200")
    == "pay rent[2027-01-08 = 4][1200.00 = 5]<- tomorrow><- $1,200>"
  expect spanned("call Sam — at noon — about rent") == "call Sam — about rent[12:00 = 4]<— at noon>"
}

test "a match takes the separator after it that would begin the title" {
  expect spanned("tomorrow – call the bank") == "call the bank[2027-01-08 = 4]<tomorrow –>"
  expect spanned("friday | noon | lunch") == "lunch[2027-01-08 = 4][12:00 = 3]<friday><| noon |>"
  expect spanned("- friday -") == "[2027-01-08 = 4]<- friday ->"
}

test "a doubled, trailing or lone separator stays in the title" {
  expect spanned("gym - - friday") == "gym -[2027-01-08 = 4]<- friday>"
  expect spanned("friday - - gym") == "- gym[2027-01-08 = 4]<friday ->"
  expect spanned("gym friday -") == "gym -[2027-01-08 = 4]<friday>"
  expect spanned("- eggs - milk") == "- eggs - milk"
}

test "a double dash or a comma is no separator" {
  expect spanned("gym -- friday") == "gym --[2027-01-08 = 4]<friday>"
  expect spanned("buy milk, friday") == "buy milk,[2027-01-08 = 4]<friday>"
}

test "a separator comes between a value and its hint or its cue, as any word does" {
  expect spanned("room - 204") == "room[204.00 = 2]<- 204>"
  expect spanned("call at - noon") == "call at[12:00 = 3]<- noon>"
}

test "a dismissed match takes its separators back to the title" {
  expect on_a_thursday("friday | noon | lunch", "time")
    == ["title   | noon | lunch", "day     2027-01-08 <- friday"]
}

test "every field can be set off by dashes in one line" {
  expect on_a_thursday("dentist - friday - 2.30 p.m. - $85 - #health(kids)") == [
    "title   dentist",
    "day     2027-01-08 <- - friday",
    "time    14:30      <- - 2.30 p.m.",
    "amount  85.00      <- - $85",
    "tag     health(kids) <- - #health(kids)",
  ]
}

test "what's left of a partly replaced dismissal stays dismissed" {
  rest = Span { start: 9, end: 12 }
  expect Span { start: 5, end: 12 }.after_edit(Span { start: 5, end: 9 }, "8:15".size) == rest
  expect scored("call 8:15 pm", [rest]) == "call pm[8:15 = 3]"
}

test "replacing all of a dismissed word ends the dismissal" {
  noon = Span { start: 5, end: 9 }
  expect scored("high noon", [noon]) == "high noon"
  expect noon.after_edit(noon, "Noon".size) is none
  expect scored("high Noon") == "high[12:00 = 3]"
}

test "the number before am or pm is a time, and no amount" {
  expect spanned("set alarm for 7 am") == "set alarm for[7:00 = 3]<7 am>"
  expect scored("book dinner for 7 pm tomorrow") == "book dinner for[19:00 = 3][2027-01-08 = 4]"
  expect scored("shift 9 am - 5 pm") == "shift - 5 pm[9:00 = 3]"
  expect scored(each("call at 7.30 pm", "call at 7.30pm")) == "call[19:30 = 4]"
}

test "12 noon and 12 midnight are times" {
  expect spanned("lunch at 12 noon") == "lunch[12:00 = 4]<at 12 noon>"
  expect scored("book for 12 noon") == "book for[12:00 = 3]"
  expect scored("flight at 12 midnight") == "flight[0:00 = 4]"
}

test "midnight alone is no time" { expect scored("call at midnight") == "call at midnight" }

test "a number that makes no time with pm, noon or midnight is an amount, with its usual score" {
  expect scored("haircut $20 pm") == "haircut pm[20.00 = 5]"
  expect scored("gym $7.30 pm for 12 months") == "gym pm for 12 months[7.30 = 5]"
  expect scored("2 x 18.50 pm") == "2 x pm[18.50 = 4]"
  expect scored("lunch 15 noon") == "lunch[15.00 = 2][12:00 = 3]"
  expect scored("lunch $12 noon") == "lunch[12.00 = 5][12:00 = 3]"
  expect scored("snack 5 midnight") == "snack midnight[5.00 = 2]"
}

test "a point stands for the colon only with am or pm" {
  expect scored("call at 7.30") == "call at[7.30 = 4]"
}

// Each way to write a time that says which half of the day it's in, and the time that it means.
fn spelled_times() -> List<(Text, Text)> {
  var times: List<(Text, Text)> = [("12 noon", "12:00"), ("12 Midnight", "0:00")]
  for hour in 0..24 {
    half = if hour < 12 { "a" } else { "p" }
    on_the_dial = (hour + 11) % 12 + 1
    for suffix in ["{half}m", " {half}m", "{half}.m.", " {half}.m.", " {half.upper_ascii()}M"] {
      times.push(("{on_the_dial}{suffix}", "{hour}:00"))
      times.push(("{on_the_dial}:05{suffix}", "{hour}:05"))
      times.push(("{on_the_dial}.59{suffix}", "{hour}:59"))
    }
  }

  times
}

test "a time is read whole, and leaves the amount to a real one" {
  (before, after) = each(("go", ""), ("go for", ""), ("room", ","))
  for (typed, meant) in spelled_times() {
    expect spanned("{before} {typed}{after} 4")
      == "{before}[{meant} = 3][4.00 = 2]<{typed}{after}><4>"
  }
}

test "a time that loses to another stays in the title, and never becomes money" {
  before = each("or", "for", "-")
  for (typed, _) in spelled_times() {
    expect scored("go at 1am {before} {typed}") == "go {before} {typed}[1:00 = 4]"
  }
}

test "no whole number is an amount before am or pm, even one that's no hour" (number: u32) {
  suffix = each("am", "pm", "a.m.", "p.m.")
  for typed in ["{number}", Int(number).with_commas()] {
    expect scored("go at 1am for {typed} {suffix}") == "go for {typed} {suffix}[1:00 = 4]"
  }
}

test "the demo misreads the lines that README.md warns of" {
  expect scored("rent $1.200") == "rent[1.20 = 5]"
  expect scored("rent $1 200") == "rent 200[1.00 = 5]"
  expect scored("call at 5 p.m") == "call p.m[5:00 = 4]"
  expect scored("call at 7 pm🎉") == "call pm🎉[7:00 = 4]"
  expect scored("party at 10 Downing St") == "party Downing St[10:00 = 4]"
  expect scored("meet 9 - 10 am") == "meet[9.00 = 2][10:00 = 3]"
}

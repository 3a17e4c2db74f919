// A quick entry box for a planner. It prints the fields of the line that it's given:
//
//     demo 'lunch with Sam 12 at noon #work'
//     demo 'watch high noon on friday' --dismiss time

import quickentry { Entry, Field, Hint, Parser, Phrase }
import system
import time { Date, TimeOfDay }
import zone

type Money = Decimal(2)
type Detail = day(Date) | time(TimeOfDay) | amount(Money) | tag(Text)

const weekdays: List<Text> = [
  "monday", "tuesday", "wednesday", "thursday", "friday", "saturday", "sunday",
]

fn planner(today: Date) -> Parser<Detail> {
  fields: List<Field<Detail>> = [
    Field {
      name: "day",
      patterns: ["today|tomorrow", weekdays.join("|"), "in <digits> day|days"],
      cues: ["on", "by", "due"],
      score: 4,
      convert: read_day(_, today),
    },
    Field {
      name: "time",
      patterns: [
        "noon",
        "<digits>|<digits>:<digits>",
        "<digits>|<digits>:<digits> am|pm|a.m.|p.m.",
        "<digits>am|<digits>pm|<digits>:<digits>am|<digits>:<digits>pm",
        "<digits>a.m.|<digits>p.m.|<digits>:<digits>a.m.|<digits>:<digits>p.m.",
        "<digits>.<digits> am|pm|a.m.|p.m.",
        "<digits>.<digits>am|<digits>.<digits>pm|<digits>.<digits>a.m.|<digits>.<digits>p.m.",
        "12 noon|midnight",
      ],
      cues: ["at"],
      score: 3,
      convert: read_time,
    },
    Field {
      name: "amount",
      patterns: ["$<number>", "<number>"],
      cues: ["for"],
      score: 2,
      convert: read_amount,
      rating: rate_amount,
      hints: [
        Hint { pattern: "chapter|room|flight|table", side: :before, points: -4 },
        Hint { pattern: "people|tickets", side: :after, points: -4 },
        Hint { pattern: "total", side: :after, points: 2 },
        // These outweigh any score, so a time is no amount even if the line has a better time.
        Hint { pattern: "am|pm|a.m.|p.m.", side: :after, points: -6, only_if: looks_like_time },
        Hint { pattern: "noon|midnight", side: :after, points: -6, only_if: is_twelve },
      ],
    },
    Field { name: "tag", patterns: ["#<text>"], score: 1, convert: read_tag, can_repeat: true },
  ]

  Parser<Detail>.new(fields, separators: ["-", "–", "—", "|"])
}

// A weekday means the next one after today.
fn read_day(phrase: Phrase, today: Date) -> Detail? {
  days_ahead = match phrase.words[0] {
    "today" => 0
    "tomorrow" => 1
    "in" => try phrase.captures[0].to_int()
    else => ((try weekdays.find(phrase.words[0])) - today.weekday()).floor_mod(7) + 1
  }

  :day(try today.plus_days(days_ahead))
}

fn read_time(phrase: Phrase) -> Detail? {
  if phrase.words.has("noon") { return :time(try TimeOfDay.of(12, 0, 0)) }
  if phrase.words.has("midnight") { return :time(try TimeOfDay.of(0, 0, 0)) }

  clock = try read_clock(phrase.captures[0], phrase.captures.get(1) else "00")
  spelled = phrase.words.join("").replace(".", "")
  is_pm = spelled.ends_with("pm")
  if is_pm or spelled.ends_with("am") {
    if not is_on_dial(clock) { return none }
    return :time(try TimeOfDay.of(clock.hour % 12 + if is_pm { 12 } else { 0 }, clock.minute, 0))
  }

  // "12" is only a time in "at 12".
  if phrase.captures.size == 1 and phrase.cue.is_empty() { return none }
  :time(clock)
}

fn read_clock(hour: Str, minutes: Str) -> TimeOfDay? {
  if minutes.size != 2 { return none }  // "3:2" is a score.
  TimeOfDay.of(try hour.to_int(), try minutes.to_int(), 0)
}

// Whether am or pm can follow it.
fn is_on_dial(clock: TimeOfDay) -> Bool { 1 <= clock.hour <= 12 }

// Commas may group the thousands, as in "1,234.50". Money.read refuses any that's after the point.
fn read_amount(phrase: Phrase) -> Detail? {
  number = phrase.captures[0]
  (whole, _) = number.cut('.')
  groups = whole.split(',').list()
  if groups.size > 1 and not are_thousands(groups) { return none }
  :amount(try Money.read(groups.join("") + number[whole.size..]))
}

// "1,20" and "0,125" aren't, and were probably typed with a decimal comma.
fn are_thousands(groups: [Str]) -> Bool {
  groups[0].size <= 3 and not groups[0].starts_with("0") and groups[1..].all(each => each.size == 3)
}

// "$45" is surely money, and "12.50" probably is.
fn rate_amount(phrase: Phrase, _amount: Detail) -> Int {
  typed = phrase.words[0]
  if typed.has('$') { 3 } else if typed.has('.') { 2 } else { 0 }
}

// Before "pm", "7" and "7.30" aren't money, but "$20" and "18.50" are.
fn looks_like_time(amount: Phrase) -> Bool {
  (whole, fraction) = amount.words[0].cut('.')
  if whole.has('$') { return false }
  minutes = fraction else return true
  read_clock(whole, minutes) is some(clock) and is_on_dial(clock)
}

fn is_twelve(amount: Phrase) -> Bool { amount.words == ["12"] }

fn read_tag(phrase: Phrase) -> Detail? { :tag(phrase.captures[0]) }

fn describe(entry: Entry<Detail>, line: Str) -> Text {
  var lines: List<Text> = ["title   {entry.title}"]
  for found in entry.matches {
    value = match found.value {
      :day(date) => "{date}"
      :time(clock) => "{clock.hour}:{clock.minute.zero_pad(2)}"
      :amount(money) => "{money}"
      :tag(name) => name
    }

    lines.push(
      "{found.field.pad_end(7)} {value.pad_end(10)} <- {line[found.span.start..found.span.end]}"
    )
  }

  lines.join("\n")
}

// Does what a box would do if the user clicked on that field's matches to dismiss them.
fn report(line: Str, dismissed_field: Str?, today: Date) -> Text {
  parser = planner(today)
  clicked = parser.parse(line).matches
    .filter(found => dismissed_field is some(name) and found.field == name)
  describe(parser.parse(line, clicked.map(found => found.span)), line)
}

fn main() -> u8 {
  today = zone.local(system.time_zone()).to_local(Clock.now()).date
  match Env.args().map(argument => argument.utf8_lossy()) {
    [line] => Console.print(report(line, none, today))
    [line, "--dismiss", field] => Console.print(report(line, field, today))
    else => {
      Log.line("usage: demo LINE [--dismiss FIELD]")
      return 2
    }
  }

  0
}

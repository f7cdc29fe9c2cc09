import random
import ./description

const every_day = "Mondays, Tuesdays, Wednesdays, Thursdays, Fridays, Saturdays and Sundays"

test "each wording has one standard form" {
  (written, standard) = each(
    ("second Tuesdays", "second Tuesdays"),
    ("2ND Tues.", "second Tuesdays"),
    ("every second Tuesday of the month", "second Tuesdays"),
    ("3rd & 1st Mon", "first and third Mondays"),
    ("1st, 3rd, Last Fri", "first, third and last Fridays"),
    ("1st/3rd, last, and 2nd Fri", "first, second, third and last Fridays"),
    ("Mon and 1st, 3rd Fri", "Mondays and first and third Fridays"),
    ("Thu/Mon", "Mondays and Thursdays"),
    ("Thu; Mon", "Mondays and Thursdays"),
    ("1st Mon 8-10am; Fri; 3rd Mon 08:00-10:00", "Fridays; first and third Mondays, 08:00-10:00"),
    ("Sat-Mon", "Mondays, Saturdays and Sundays"),
    ("weekdays", "Mondays, Tuesdays, Wednesdays, Thursdays and Fridays"),
    ("last Friday and every Monday", "Mondays and last Fridays"),
    ("daily 2-4am; Mon 8-10am", "Mondays, 08:00-10:00; {every_day}, 02:00-04:00"),
    ("Mondays 8-10am", "Mondays, 08:00-10:00"),
    ("Mondays, from 11:30 a.m. to noon", "Mondays, 11:30-12:00"),
    ("Mondays 12-2pm", "Mondays, 12:00-14:00"),
    ("Mondays 10pm–2am", "Mondays, 22:00-02:00"),
    ("Mondays midnight to 6am", "Mondays, 00:00-06:00"),
    ("Mondays, Apr through Nov", "Mondays, April to November"),
    ("Thu, Jan-Dec; Mon 8-10am, May", "Mondays, 08:00-10:00, May; Thursdays, January to December"),
  )
  expect standard_form(written) == standard
  expect standard_form(standard) == standard
}

test "a schedule that could be read in two ways is refused" {
  written = each(
    "every second Tuesday",
    "first Mondays and Thursdays",
    "second last Tuesday",
    "2nd last Tue",
    "first and third last Fridays",
    "Mondays 1:00-3:00",
    "Mondays 8-10",
    "Mondays 11-1pm",
    "Mondays 8-midnight",
    "Mondays 08:00-noon",
    "Mondays 8am-10:00",
  )
  expect standard_form(written) is none
}

test "months are given for every piece or for none" {
  written = each("Thu 1-3pm; Mon 8-10am, May", "Mon, Apr-Nov; Thu", "Mon, May; Tue; Wed, May")
  expect standard_form(written) fails Doubt.months_on_some_days
}

test "a comma directly before last stands for an and" {
  expect standard_form("2nd, last Fri") == "second and last Fridays"
  expect standard_form("2nd and, last Fri") fails Doubt.stray_weeks
  written =
    each("2nd, .last Fri", "Mon and, last Fri", "Mon;, last Fri", "every, last Fri of the month")
  expect standard_form(written) is none
}

test "a schedule with several faults is refused for its dots, and then for the first that's read" {
  expect standard_form(each("Tue 2nd Fri; Mon..Wed", "often.;.Fri")) fails Doubt.dots_between_words
  expect standard_form("2nd last, Fri") is none
  expect standard_form(each("1st and 2nd, 3rd, Fri", "2nd, ; Fri")) fails Doubt.stray_weeks
}

test "days that narrow one another aren't added up" {
  written = each(
    "Mon-Fri daily",
    "every day, Monday to Saturday",
    "weekdays, Mon-Thu",
    "Tues day",
    "Tuesdays, second Tuesday of the month",
    "daily; Mon-Fri",
    "Mondays and first Mondays",
  )
  expect standard_form(written) is none
}

test "a range with no end, or that ends where it starts, isn't cut down to its start" {
  written = each("Mondays from April", "Mondays from", "Sunday to Sunday", "Mondays, April-April")
  expect standard_form(written) is none
}

test "nothing else passes for a schedule" {
  written = each(
    "",
    "second",
    "Tusedays",
    "Mondays and",
    "Mondays;",
    "except the bridge, Mondays",
    "and Third to Fourth, Mondays",
    "Mondays except the bridge",
    "Mondays 13-14pm",
    "Mondays 08:60-10:00",
    "Mondays 8am-8am",
  )
  expect standard_form(written) is none
}

const vocabulary: List<Text> =
  "Mon Fridays 1st last every and to , ; 8 11 09:30 am pm noon May Oct".words()
    .map(word => "{word}")

test "a standard form reads back as itself" (picks: List<u8>) {
  written =
    "Tuesdays " + picks.first_items(6).map(pick => vocabulary[pick % vocabulary.size]).join(" ")
  standard = (standard_form(written) catch _ { none }) else return
  expect standard_form(standard) == standard
}

// The rest of this file draws a schedule, words it in any way that's allowed, and expects the
// standard form to have just the days, hours and months that were drawn, unless they're unclear.

const day_names: List<Text> = [
  "Monday", "Tuesday", "Wednesday", "Thursday", "Friday", "Saturday", "Sunday",
]

const week_names: List<Text> = ["first", "second", "third", "fourth", "fifth", "last"]
const numerals: List<Text> = ["1st", "2nd", "3rd", "4th", "5th", "last"]

const month_names: List<Text> = [
  "January", "February", "March", "April", "May", "June",
  "July", "August", "September", "October", "November", "December",
]

data Worded { written: Text, standard: Text }

fn one_of(edit rng: random.Rng, choices: [Text]) -> Text { choices[rng.below(choices.size)] }

fn spelled(edit rng: random.Rng, name: Str) -> Text {
  one_of(edit rng, [name, name[..3], "{name[..3]}.", name.upper_ascii(), name.lower_ascii()])
}

fn spelled_day(edit rng: random.Rng, day: Int) -> Text {
  spelled(edit rng, day_names[day] + one_of(edit rng, ["", "s"]))
}

fn draw_to(edit rng: random.Rng) -> Text {
  one_of(edit rng, ["-", " – ", " to ", " through ", " thru "])
}

fn draw_and(edit rng: random.Rng) -> Text { one_of(edit rng, [" and ", " & ", "/", ", "]) }

fn in_english(items: [Text]) -> Text {
  (most, some(last)) = items.join("|").cut_last('|') else return items[0]
  "{most.replace("|", ", ")} and {last}"
}

// Words a run of days, which may wrap round the weekend, and adds them to `weekly`.
fn draw_weekly(edit rng: random.Rng, edit weekly: List<Int>) -> Text {
  (first, count) = (rng.below(7), if rng.chance(0.5) { 1 } else { rng.between(2, 7) })
  for i in 0..count { weekly.push((first + i) % 7) }
  if count == 7 and rng.chance(0.5) { return one_of(edit rng, ["daily", "day"]) }
  if first == 0 and count == 5 and rng.chance(0.5) { return "weekdays" }
  if count == 1 { return spelled_day(edit rng, first) }
  spelled_day(edit rng, first) + draw_to(edit rng) + spelled_day(edit rng, (first + count - 1) % 7)
}

// An "and" comes before a list's last item, so a comma after it may start another list.
fn may_be_two_lists(weeks: Str) -> Bool {
  weeks.lower_ascii().replace("and", "&").cut('&').1 is some(rest) and rest.contains(",")
}

// Words some weeks of one day, and adds them to `days`.
fn draw_monthly(edit rng: random.Rng, edit days: DrawnDays) -> Text {
  day = rng.below(7)
  var written = ""
  for i in 0..rng.between(1, 3) {
    week = rng.below(6)
    days.monthly.add((day, week))
    if i > 0 { written += draw_and(edit rng) }
    written += one_of(edit rng, [week_names[week], numerals[week]])
  }

  if may_be_two_lists(written) { days.has_doubtful_list = true }
  written += " {spelled_day(edit rng, day)}"
  one_of(edit rng, [written, "{written} of each month", "every {written} of the month"])
}

data DrawnDays {
  weekly: List<Int> = [],
  monthly: Set<(Int, Int)> = Set(),
  has_doubtful_list: Bool = false,
}

// Words some days, and adds them to `days`.
fn draw_days(edit rng: random.Rng, edit days: DrawnDays) -> Text {
  var written = "", was_monthly = false
  for i in 0..rng.between(1, 3) {
    if i > 0 { written += draw_and(edit rng) }
    is_monthly = rng.chance(0.5)
    if not is_monthly and (was_monthly or rng.chance(0.2)) { written += "every " }
    written += if is_monthly {
      draw_monthly(edit rng, edit days)
    } else {
      draw_weekly(edit rng, edit days.weekly)
    }

    was_monthly = is_monthly
  }

  written
}

// Whether leaving out a mention of some day would sweep just the same. Someone who wrote that
// mention meant something by it.
fn DrawnDays.has_idle_mention(self) -> Bool {
  Set.of(@weekly).size < @weekly.size or @monthly.any(((day, _)) => @weekly.has(day))
}

fn DrawnDays.standard(self) -> Text {
  var phrases = @weekly.sorted().map(day => "{day_names[day]}s")
  for day, name in day_names {
    weeks = @monthly.keys().sorted().filter(each => each.0 == day).map(each => week_names[each.1])
    if weeks.size > 0 { phrases.push("{in_english(weeks)} {name}s") }
  }

  in_english(phrases)
}

fn on_24_hour_clock(minute: Int) -> Text {
  "{(minute / 60).zero_pad(2)}:{(minute % 60).zero_pad(2)}"
}

fn on_12_hour_clock(minute: Int) -> Text {
  hour = (minute / 60 + 11) % 12 + 1
  if minute % 60 == 0 { "{hour}" } else { "{hour}:{(minute % 60).zero_pad(2)}" }
}

fn with_half_day(edit rng: random.Rng, minute: Int) -> Text {
  if minute % 720 == 0 and rng.chance(0.5) {
    return if minute == 0 { "midnight" } else { "noon" }
  }

  half = if minute < 720 { "a" } else { "p" }
  on_12_hour_clock(minute) + one_of(edit rng, ["{half}m", " {half}.m.", " {half.upper_ascii()}M"])
}

fn draw_hours(edit rng: random.Rng) -> Worded {
  step = if rng.chance(0.7) { 60 } else { 1 }
  start = step * rng.below(1440 / step)
  end = (start + step * rng.between(1, 1440 / step - 1)) % 1440
  shares_half_day = start < end and start / 720 == end / 720
  (from, to) = match rng.below(3) {
    0 => (on_24_hour_clock(start), on_24_hour_clock(end))
    1 if shares_half_day => (on_12_hour_clock(start), with_half_day(edit rng, end))
    else => (with_half_day(edit rng, start), with_half_day(edit rng, end))
  }

  Worded {
    written: from + draw_to(edit rng) + to,
    standard: "{on_24_hour_clock(start)}-{on_24_hour_clock(end)}",
  }
}

fn draw_months(edit rng: random.Rng) -> Worded {
  (first, last) = (month_names[rng.below(12)], month_names[rng.below(12)])
  if first == last {
    return Worded { written: spelled(edit rng, first), standard: first }
  }

  Worded {
    written: spelled(edit rng, first) + draw_to(edit rng) + spelled(edit rng, last),
    standard: "{first} to {last}",
  }
}

fn draw_times(edit rng: random.Rng) -> Worded {
  var part = Worded { written: "", standard: "" }
  for clause in [draw_hours(edit rng), draw_months(edit rng)] {
    if rng.chance(0.4) { continue }
    is_range = not month_names.has(clause.standard)
    part.written += if is_range and rng.chance(0.3) {
      " from "
    } else {
      one_of(edit rng, [" ", ", "])
    }

    part.written += clause.written
    part.standard += ", {clause.standard}"
  }

  part
}

test "the standard form keeps the days, hours and months that were written" (seed: Int) {
  var rng = random.new(seed)
  for _ in 0..60 {
    var parts = List<Text>(), days_by_times = Map<Text, DrawnDays>()
    for _ in 0..rng.between(1, 3) {
      times = draw_times(edit rng)
      edit days = days_by_times.get_or_insert(times.standard, DrawnDays {})
      parts.push(draw_days(edit rng, edit days) + times.written)
    }

    written = parts.join("; ")
    if days_by_times.any((_, days) => days.has_doubtful_list) {
      expect (written, read_or_refused(written)) == (written, "refused")
      continue
    }

    if days_by_times.any((_, days) => days.has_idle_mention()) {
      expect (written, standard_form(written) else "refused") == (written, "refused")
      continue
    }

    seasonal = days_by_times.count((times, _) => month_names.any(month => times.contains(month)))
    if 0 < seasonal < days_by_times.size {
      expect standard_form(written) fails Doubt.months_on_some_days
      continue
    }

    standard = days_by_times.map((times, days) => days.standard() + times).sorted().join("; ")
    expect (written, standard_form(written) else "refused") == (written, standard)
    expect standard_form(standard) == standard
  }
}

test "a start with no am or pm is taken only if it's earlier in the end's half of the day" {
  for start in 0..12 * 60 by 30 {
    for end in 0..24 * 60 by 30 {
      written = "Mon {on_12_hour_clock(start)}-{on_12_hour_clock(end)}{["am", "pm"][end / 720]}"
      hours = "{on_24_hour_clock(start + end / 720 * 720)}-{on_24_hour_clock(end)}"
      expect standard_form(written) == if start < end % 720 { "Mondays, {hours}" } else { none }
    }
  }
}

test "a start with a leading zero is in the morning or is refused, unless it says pm itself" {
  for start in 60..10 * 60 by 30 {
    for end in 0..24 * 60 by 30 {
      to = on_12_hour_clock(end) + [" a.m.", "PM"][end / 720]
      for from in ["0{on_12_hour_clock(start)}", on_24_hour_clock(start)] {
        written = "Mon {from}-{to}"
        morning = "Mondays, {on_24_hour_clock(start)}-{on_24_hour_clock(end)}"
        found = (standard_form(written) catch _ { none }) else "refused"
        expect (written, found) == (written, if start < end < 720 { morning } else { "refused" })
        for (half, minute) in [("am", start), ("pm", start + 720)] {
          hours = "Mondays, {on_24_hour_clock(minute)}-{on_24_hour_clock(end)}"
          expect standard_form("Mon {from}{half}-{to}") == if minute == end { none } else { hours }
        }
      }
    }
  }
}

test "a range of days, hours or months is taken just when it has two different ends" {
  hours = ["08:00", "12:00", "22:00"].map(hour => "{hour}")
  (lead, ends) = each(
    ("", day_names),
    ("Mon from ", hours),
    ("Mon from ", month_names),
    ("Mon 8-10am from ", month_names),
  )
  for first in ends {
    if not lead.is_empty() { expect standard_form("{lead}{first}") is none }
    expect standard_form("{lead}{first} to") is none
    for last in ends {
      expect (standard_form("{lead}{first} to {last}") is not none) == (first != last)
    }
  }
}

// It reads a whole line, since that's where the spacing round commas is evened out.
fn read_or_refused(written: Str) -> Text {
  line = description.read("Elm, odd, whole street, {written}") catch _ { return "refused" }
  line.schedule
}

const spaces: List<Text> = [" ", ". ", "\u{a0}"]
const separators: List<Text> = [",", ", ", " and ", " AND ", "&", "/", ", and ", "., & ", ",/ "]

fn draw_week(edit rng: random.Rng) -> Text { one_of(edit rng, week_names + numerals) }

test "weeks that are written after one day never go to the next" (seed: Int) {
  var rng = random.new(seed)
  for _ in 0..20 {
    var written = spelled_day(edit rng, 1) + one_of(edit rng, spaces + [", "])
    for _ in 0..rng.between(1, 3) {
      written += draw_week(edit rng) + one_of(edit rng, separators)
    }

    written += spelled_day(edit rng, 4) + draw_times(edit rng).written
    expect (written, read_or_refused(written)) == (written, "refused")
  }
}

// Days and weeks come in any order here, with anything between them.
test "a day gets just the weeks directly before it, unless they may be another's" (seed: Int) {
  var rng = random.new(seed)
  for _ in 0..60 {
    var written = "", days = DrawnDays {}, is_clear = true, was_weekly = false
    for day in 0..rng.between(1, 3) {
      weeks = List.filled_by(rng.below(4), _ => rng.below(6))
      words = weeks.map(week => numerals[week]) + [spelled_day(edit rng, day)]
      var start = 0
      for i, word in words {
        is_direct = rng.chance(0.5)
        if not written.is_empty() {
          written += one_of(edit rng, if is_direct { spaces } else { separators })
        }

        if i == 0 { start = written.size }
        written += word
        is_clear = is_clear and match (i == 0, i == weeks.size) {
          (true, true) => day == 0 or was_weekly                // A day with no weeks.
          (true, false) => not (is_direct and was_weekly)       // Its first week.
          (false, false) => not (is_direct and word == "last")  // A later week.
          (false, true) => is_direct                            // The day after its weeks.
        }
      }

      if may_be_two_lists(written[start..]) or written.contains("..") { is_clear = false }
      was_weekly = weeks.is_empty()
      if was_weekly { days.weekly.push(day) }
      for week in weeks { days.monthly.add((day, week)) }
    }

    expected: Text = if is_clear { days.standard() } else { "refused" }
    expect (written, read_or_refused(written)) == (written, expected)
  }
}

test "a second pair of cross streets never becomes part of any schedule" (seed: Int) {
  var rng = random.new(seed)
  for _ in 0..20 {
    var days = DrawnDays {}
    pair = draw_week(edit rng) + one_of(edit rng, [" and ", " & ", "&"]) + draw_week(edit rng)
    written = "{pair}, {draw_days(edit rng, edit days)}{draw_times(edit rng).written}"
    expect (written, read_or_refused(written)) == (written, "refused")
  }
}

test "dots between any two words are refused, and one dot after a word changes nothing" (
  seed: Int,
) {
  var rng = random.new(seed)
  for _ in 0..20 {
    var days = DrawnDays {}
    plain = (draw_days(edit rng, edit days) + draw_times(edit rng).written).replace(".", "")
    words = plain.words().list()
    for at in 1..words.size {
      (before, after) = (words[..at].join(" "), words[at..].join(" "))
      dots = List.filled_by(rng.between(2, 4), _ => one_of(edit rng, [".", ". ", " .", ".\u{a0}"]))
      written = before + dots.join("") + after
      expect (written, read_or_refused(written)) == (written, "refused")
      if before.ends_with(",") { continue }
      expect read_or_refused("{before}. {after}") == read_or_refused(plain)
    }

    expect read_or_refused("...{plain}...") == read_or_refused(plain)
  }
}

// Reads a schedule such as "2nd Tues 8-10am", and writes it in one standard form, so that two ways
// of saying the same thing aren't a conflict. Every word has to be understood: otherwise a clause
// such as "except the bridge" could pass for part of the schedule.
import ./names

part schedule_words

type Day = monday | tuesday | wednesday | thursday | friday | saturday | sunday

table Week | numeral: Str {
  first    | "1st"
  second   | "2nd"
  third    | "3rd"
  fourth   | "4th"
  fifth    | "5th"
  last     | "last"
}

const months: List<Text> =
  "january february march april may june july august september october november december".words()
    .map(word => "{word}")

// Wordings that can be read, but in two ways, and that the report has advice for.
pub type Doubt =
  | months_on_some_days
  | leading_zero_before_pm
  | stray_weeks
  | comma_after_and
  | dots_between_words

data Days { weekly: List<Day> = [], monthly: Set<(Day, Week)> = Set() }

// A weekly day that's named again is being narrowed, as in "daily, Mon-Fri", and not added to.
fn Days.repeats_a_weekly_day(self) -> Bool {
  Set.of(@weekly).size < @weekly.size or @monthly.any(((day, _)) => @weekly.has(day))
}

// Schedules that differ in their hours or months are separated by semicolons. Days that share both
// are listed together, even if they were written apart. It fails with a Doubt, and is none for
// anything else that's unclear.
pub fn standard_form(text: Str) -> Text? {
  var words = Words.of(text)
  if has_dots_between_words(words.all) { fail Doubt.dots_between_words }
  var days_by_times = Map<Text, Days>(), has_season = false, lacks_season = false
  while not words.is_finished() {
    (days, hours, season) = try words.piece()
    if season.is_empty() { lacks_season = true } else { has_season = true }
    edit together = days_by_times.get_or_insert(hours + season, Days {})
    together.weekly.extend(days.weekly)
    together.monthly.add_all(days.monthly)
    if together.repeats_a_weekly_day() { return none }
  }

  if has_season and lacks_season { fail Doubt.months_on_some_days }
  days_by_times
    .map((times, days) => days_in_words(days.weekly, days.monthly) + times)
    .sorted()
    .join("; ")
}

// One dot ends an abbreviation, but more may stand for a range, as in "Mon...Fri". They add up
// across signs, as in "Mon.-.Fri".
fn has_dots_between_words(words: [Word]) -> Bool {
  var dots = 0, follows_word = false
  for word in words {
    dots += word.gap.count(".")
    if not word.written.bytes.any(byte => byte.is_letter() or byte.is_digit()) { continue }
    if follows_word and dots >= 2 { return true }
    dots = 0
    follows_word = true
  }

  false
}

// Reads as far as a semicolon. It returns the days, and the standard forms of any hours and any
// months that follow them.
fn Words.piece(edit self) -> (Days, Text, Text)? {
  days = try @days()
  var hours = "", season = ""
  var says_from = @skip("from")
  if @is_at_time() {
    hours = ", {try @hours()}"
    says_from = @skip("from")
  }

  if says_from or @next() is not none { season = ", {try @season(says_from)}" }
  if @skip_semicolon() { (days, hours, season) } else { none }
}

// Whether the word is this name, or at least its first three letters.
fn abbreviates(word: Str, name: Str) -> Bool { word.size >= 3 and name.starts_with(word) }

fn capitalized(name: Str) -> Text { "{name[..1].upper_ascii()}{name[1..]}" }

// Joins phrases as in "a, b and c".
fn listed(phrases: [Text]) -> Text {
  require not phrases.is_empty()

  last = phrases.size - 1
  if last == 0 { phrases[0] } else { "{phrases[..last].join(", ")} and {phrases[last]}" }
}

fn Words.day(edit self) -> Day? {
  word = try @next()
  day = try Day.all.first_where(each => abbreviates(word, "{each.name}s"))
  @at += 1
  day
}

// Reads "Mondays", "Monday to Friday", "weekdays" or "daily".
fn Words.run_of_days(edit self) -> List<Day>? {
  if @skip("daily") or @skip("day") { return copy Day.all[..] }
  if @skip("weekdays") or @skip("weekday") { return copy Day.all[..5] }
  first = Int(try @day())
  if not @skip_to() { return [Day.all[first]] }
  last = Int(try @day())
  if last == first { return none }  // "Sunday to Sunday" may be one day or all seven.
  List.filled_by((last - first).floor_mod(7) + 1, i => Day.all[(first + i) % 7])
}

fn Words.next_week(self) -> Week? {
  Week.all.first_where(week => @next() == week.name or @next() == week.numeral)
}

// Reads any weeks that come before a day, and refuses a list that's unclear.
fn Words.weeks(edit self) -> List<Week>? {
  start = @at
  weeks = @list_of_weeks()
  list = @all[start..@at]
  if may_count_back_from_last(list) { return none }
  if is_parted_from_day(list, @all[@at]) { fail Doubt.stray_weeks }
  if has_comma_after_and(list) { fail Doubt.comma_after_and }
  weeks
}

fn Words.list_of_weeks(edit self) -> List<Week> {
  var weeks = List<Week>()
  while @next_week() is some(week) and not @is_at_dangling_comma() {
    weeks.push(week)
    @at += 1
    _ = @skip_and()
  }

  weeks
}

// A comma that stands for an "and" can't be read unless it follows a week or a day.
fn Words.is_at_dangling_comma(self) -> Bool {
  if not @all[@at].is_last_after_comma() { return false }
  before = @all[..@at].last() else return true
  before.is_and() or before.key is ";" | "every"
}

// "Second last" may be the last but one.
fn may_count_back_from_last(list: [Word]) -> Bool {
  for i in 1..list.size {
    is_joined = list[i - 1].is_and() or list[i].is_last_after_comma()
    if list[i].key == "last" and not is_joined { return true }
  }

  false
}

// In "Tuesdays, first and third, and Fridays", the weeks may be the Tuesdays'.
fn is_parted_from_day(list: [Word], day: Word) -> Bool {
  list.last() is some(word) and (word.is_and() or day.follows_comma())
}

// In "Third and Fourth, second Tuesdays", the first two may be cross streets.
fn has_comma_after_and(list: [Word]) -> Bool {
  first_and = list.find_where(word => word.key == "and") else return false
  list[first_and + 1..].any(word => word.follows_comma())
}

// Two wordings are refused because people read them in two ways. "Every second Tuesday" may be
// fortnightly, and in "first Mondays and Thursdays" the Thursdays may be weekly.
fn Words.days(edit self) -> Days? {
  var weekly = List<Day>(), monthly = Set<(Day, Week)>(), follows_monthly = false
  loop {
    says_every = @skip("every")
    weeks = try @weeks()
    if weeks.is_empty() {
      if follows_monthly and not says_every { return none }
      weekly.extend(try @run_of_days())

      // In "Tue 2nd Fri", the week may be either day's.
      if @next_week() is not none and not @is_at_comma() { fail Doubt.stray_weeks }
    } else {
      day = try @day()
      says_monthly = @skip("of the month") or @skip("of each month") or @skip("of every month")
      if says_every and not says_monthly { return none }
      for week in weeks { monthly.add((day, week)) }
    }

    follows_monthly = not weeks.is_empty()
    if not @skip_and() and @is_past_days() { return Days { weekly, monthly } }
  }
}

fn Words.is_past_days(self) -> Bool {
  word = @next() else return true
  word == "from" or @is_at_time() or months.any(month => abbreviates(word, month))
}

fn days_in_words(weekly: [Day], monthly: Set<(Day, Week)>) -> Text {
  var phrases = Day.all.filter(day => weekly.has(day)).map(day => "{capitalized(day.name)}s")
  for day in Day.all {
    weeks = Week.all.filter(week => monthly.has((day, week))).map(week => "{week.name}")
    if weeks.is_empty() { continue }
    phrases.push("{listed(weeks)} {capitalized(day.name)}s")
  }

  listed(phrases)
}

// "From April" has no end, and "April to April" may be one month or all twelve.
fn Words.season(edit self, says_from: Bool) -> Text? {
  first = try @month()
  if not @skip_to() {
    return if says_from { none } else { first }
  }

  last = try @month()
  if first == last { none } else { "{first} to {last}" }
}

fn Words.month(edit self) -> Text? {
  word = try @next()
  month = try months.first_where(each => abbreviates(word, each))
  @at += 1
  capitalized(month)
}

type HalfDay = am | pm

// A time as it's written. `may_be_24_hour` is true for 08:00, and false for 8 or 8:00.
data Reading { hour: Int, minute: Int, half: HalfDay?, may_be_24_hour: Bool }

fn Words.is_at_time(self) -> Bool {
  word = @next() else return false
  word == "noon" or word == "midnight" or word.bytes.all(byte => byte.is_digit() or byte == ':')
}

fn Words.reading(edit self) -> Reading? {
  if @skip("noon") {
    return Reading { hour: 12, minute: 0, half: :pm, may_be_24_hour: false }
  }

  if @skip("midnight") {
    return Reading { hour: 12, minute: 0, half: :am, may_be_24_hour: false }
  }

  (hours, minutes) = (try @next()).cut(':')
  if hours.size > 2 or (minutes is some(digits) and digits.size != 2) { return none }
  hour = Int(try hours.parse_digits(10))
  minute = Int(try (minutes else "00").parse_digits(10))
  may_be_24_hour = hours.size == 2 and minutes is not none
  if minute > 59 { return none }

  @at += 1
  half: HalfDay? = if @skip("am") { :am } else if @skip("pm") { :pm } else { none }
  Reading { hour, minute, half, may_be_24_hour }
}

// Minutes since midnight.
fn Reading.minutes(self, half: HalfDay?) -> Int? {
  if half is none {
    return if @may_be_24_hour and @hour < 24 { @hour * 60 + @minute } else { none }
  }

  if not (1 <= @hour <= 12) { return none }
  (@hour % 12 + if half == :pm { 12 } else { 0 }) * 60 + @minute
}

fn Words.hours(edit self) -> Text? {
  has_leading_zero = (try @next()).starts_with("0")
  from = try @reading()
  if not @skip_to() { return none }
  ends_at_noon = @next() == "noon"  // Noon is read as 12 pm, but doesn't say so.
  to = try @reading()
  if has_leading_zero and from.half is none and to.half == :pm and not ends_at_noon {
    fail Doubt.leading_zero_before_pm
  }

  if from.half is not none and to.half is none { return none }
  start = try from.minutes(from.half else to.half)
  end = try to.minutes(to.half)

  // "8-10am" shares its "am", but "11-1pm" can't share its "pm".
  if start == end or (from.half is none and to.half is not none and start > end) { return none }
  "{clock(start)}-{clock(end)}"
}

fn clock(minutes: Int) -> Text { "{(minutes / 60).zero_pad(2)}:{(minutes % 60).zero_pad(2)}" }

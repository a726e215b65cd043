// When a section meets, and whether two sections clash.

const day_names: List<Text> = ["Mon", "Tue", "Wed", "Thu", "Fri", "Sat", "Sun"]
const minutes_per_day = 24 * 60

// Counted from the midnight that begins Monday.
pub type Minute = Int where 0 <= it <= 7 * minutes_per_day
type TimeOfDay = Int where 0 <= it <= minutes_per_day

// `end` is the first free minute, so one class may start as another ends.
pub data Meeting { start: Minute, end: Minute } where start < end

pub spec fn Meeting.covers(self, minute: Int) -> Bool { @start <= minute < @end }

pub fn Meeting.overlaps(self, other: Meeting) -> Bool {
  claim result == any minute: Int { @covers(minute) and other.covers(minute) }

  first = max(@start, other.start)
  prove if first < min(@end, other.end) { @covers(first) and other.covers(first) }
  first < min(@end, other.end)
}

pub type InvalidTimes =
  | malformed
  // An hour from 1 to 7 with no leading zero, which is how the 12-hour clock writes the afternoon.
  | unclear(hour: Int, minute: Int)

// `found` is the text that was refused.
pub fn InvalidTimes.message(self, found: Str) -> Text {
  match self {
    :malformed => "expected 24-hour times such as \"Mon Wed 09:00-09:50\", but found \"{found}\""
    :unclear(hour, minute) => {
      (early, late) = (clock_text(hour, minute), clock_text(hour + 12, minute))
      "times are 24-hour, so write {early} or {late} in \"{found}\""
    }
  }
}

fn clock_text(hour: Int, minute: Int) -> Text { "{hour.zero_pad(2)}:{minute.zero_pad(2)}" }

// Reads times such as "Mon Wed 09:00-09:50; Thu 14:00-17:00". A blank text is a section with no
// fixed meetings.
pub fn parse(text: Str) -> List<Meeting> {
  var meetings = List<Meeting>()
  if text.is_blank() { return meetings }

  for pattern in text.split(';') {
    (days, some(hours)) = pattern.trim().cut_last(' ') else fail InvalidTimes.malformed
    (from, some(to)) = hours.cut('-') else fail InvalidTimes.malformed
    start = parse_time(from)
    end = parse_time(to)
    if start >= end { fail InvalidTimes.malformed }

    for day in days.words() {
      weekday = day_names.find_where(name => name.equals_no_case_ascii(day))
        else fail InvalidTimes.malformed
      midnight = weekday * minutes_per_day
      meetings.push(Meeting { start: midnight + start, end: midnight + end })
    }
  }

  meetings
}

fn parse_time(text: Str) -> TimeOfDay {
  // Only a leading zero puts a class before 8 in the morning.
  claim if succeeds and result < 8 * 60 { text.starts_with("0") }

  (hour_digits, some(minute_digits)) = text.cut(':') else fail InvalidTimes.malformed
  if minute_digits.size != 2 { fail InvalidTimes.malformed }
  hour = hour_digits.parse_digits(10) else fail InvalidTimes.malformed
  minute = minute_digits.parse_digits(10) else fail InvalidTimes.malformed
  if hour > 24 or minute > 59 { fail InvalidTimes.malformed }
  if hour_digits.size == 1 and 1 <= hour <= 7 { fail InvalidTimes.unclear(hour, minute) }
  proof one_decimal(hour_digits)
  TimeOfDay.of(hour * 60 + minute) else fail InvalidTimes.malformed
}

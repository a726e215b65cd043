// When a section meets, and whether two sections clash.

const day_names: List<Text> = ["Mon", "Tue", "Wed", "Thu", "Fri", "Sat", "Sun"]
const minutes_per_day = 24 * 60

// Counted from the midnight that begins Monday.
pub type Minute = Int where 0 <= it <= 7 * minutes_per_day
type TimeOfDay = Int where 0 <= it <= minutes_per_day

// `end` is the first free minute, so one class may start as another ends.
pub data Meeting { start: Minute, end: Minute } where start < end

pub spec fn Meeting.covers(self, minute: Int) -> Bool { @start <= minute < @end }

pub fn Meeting.overlaps(self, other: Meeting) -> Bool {
  claim result == any minute: Int { @covers(minute) and other.covers(minute) }

  first = max(@start, other.start)
  prove if first < min(@end, other.end) { @covers(first) and other.covers(first) }
  first < min(@end, other.end)
}

// Reads times such as "Mon Wed 09:00-09:50; Thu 14:00-17:00". A blank text is a section with no
// fixed meetings.
pub fn parse(text: Str) -> List<Meeting>? {
  var meetings = List<Meeting>()
  if text.is_blank() { return meetings }

  for pattern in text.split(';') {
    (days, some(hours)) = pattern.trim().cut_last(' ') else return none
    (from, some(to)) = hours.cut('-') else return none
    start = try parse_time(from)
    end = try parse_time(to)
    if start >= end { return none }

    for day in days.words() {
      weekday = try day_names.find_where(name => name.equals_no_case_ascii(day))
      midnight = weekday * minutes_per_day
      meetings.push(Meeting { start: midnight + start, end: midnight + end })
    }
  }

  meetings
}

fn parse_time(text: Str) -> TimeOfDay? {
  // Only a leading zero puts a class before 8 in the morning.
  claim if result is some(time) and time < 8 * 60 { text.starts_with("0") }

  (hour_digits, some(minute_digits)) = text.cut(':') else return none
  if minute_digits.size != 2 { return none }
  hour = try hour_digits.parse_digits(10)
  minute = try minute_digits.parse_digits(10)
  if hour > 24 or minute > 59 { return none }
  TimeOfDay.of(hour * 60 + minute)
}

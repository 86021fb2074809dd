// The calendar of a term, which is one lesson a week at the same time on a local clock.
import time { Date, TimeOfDay }
import zone

pub type Weeks = Int where 1 <= it <= 52

// A local date and time. A `zone.LocalTime` would take a date alone for midnight.
pub data First { date: Date, time: TimeOfDay }

pub First is Shown, FromText {
  fn text(self) -> Text { "{@date}T{@time}" }

  fn read(text: Str) -> First? {
    (date, clock) = text.cut('T')
    First { date: try Date.parse(date), time: try TimeOfDay.parse(try clock) }
  }
}

// Returns none if the term would run past the year 9999.
pub fn dates(first: Date, weeks: Weeks) -> List<Date>? {
  claim if result is some(term) {
    term.size == weeks and every week in 0..weeks { first.plus_days(7 * week) == term[week] }
  }

  var found = List<Date>()
  for week in 0..weeks { found.push(try first.plus_days(7 * week)) }
  found
}

// Returns none if a date to skip isn't one of the term's, or if none would be left.
pub fn without(term: [Date], skip: [Date]) -> List<Date>? {
  left = term.filter(date => not skip.has(date))
  if skip.all(date => term.has(date)) and not left.is_empty() { left } else { none }
}

pub fn instant(place: zone.Zone, date: Date, clock: TimeOfDay) -> Moment {
  match place.to_moment(zone.LocalTime { date, time: clock }) {
    :unique(only) => only
    :ambiguous(earlier, _) => earlier
    :skipped(_, later_by_the_jump) => later_by_the_jump
  }
}

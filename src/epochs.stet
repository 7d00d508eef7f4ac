// Converts between calendar times and epochs. Every day has 86,400 seconds.

import time
import ./elements { Decimal8, Epoch, Year, ticks_per_day }
import ./number { Flaw }
import ./rounding { Fitted }

// A time cut to the microsecond. `has_more` says whether any later digit isn't zero. Half a tick is
// a whole number of microseconds, so those digits never decide which way a time rounds.
pub data Instant { moment: Moment, has_more: Bool }

const micros_per_tick = 864
const first_year = 1957
const days_before_1970 = 4748

// An epoch in microseconds since 1970, by the whole Gregorian rule. 477 leap days came before 1970.
pub spec fn micros_of(epoch: Epoch) -> Int {
  past = epoch.year - 1
  days = (epoch.year - 1970) * 365 + past / 4 - past / 100 + past / 400 - 477
  (days - 1) * 86_400_000_000 + epoch.day.units * 864
}

pub spec fn is_nearest(epoch: Epoch, given: Instant) -> Bool {
  micros_of(epoch) - 432 <= given.moment.micros() < micros_of(epoch) + 432
}

pub spec fn is_exactly(epoch: Epoch, given: Instant) -> Bool {
  not given.has_more and micros_of(epoch) == given.moment.micros()
}

// Reads a time in UTC, such as 2008-09-20T12:25:40.104192 or 2008-264T12:25:40Z.
pub fn Instant.parse(text: [u8]) -> Instant fails Flaw {
  split = text.find_where(c => c is 'T' | ' ') else fail :malformed
  date = parse_date(text[..split]) else fail :malformed
  zoned = text[split + 1..]
  (clock, fraction) =
    (zoned.strip_suffix("Z") else zoned.strip_suffix("+00:00") else zoned).cut('.')

  // An epoch can't name a leap second, and a time that's a second off is some 7 km off.
  if clock == "23:59:60" { fail :out_of_range }
  if clock.size != 8 { fail :malformed }
  time_of_day = time.TimeOfDay.parse(clock) else fail :malformed

  digits = fraction else "0".bytes
  if digits.is_empty() or not digits.all(c => c.is_digit()) { fail :malformed }
  var moment = date.at(time_of_day), place = 100ms
  for c in digits.first_items(6) {
    moment += place * (Int(c) - '0')
    place /= 10
  }

  Instant { moment, has_more: digits.size > 6 and digits[6..].any(c => c != '0') }
}

fn parse_date(text: [u8]) -> time.Date? {
  if text.size != 8 or text[4] != '-' { return time.Date.parse(text) }

  year = try u16.of(try text[..4].parse_digits(10))
  day = try u16.of(try text[5..].parse_digits(10))
  date = try (try time.Date.of(year, 1, 1)).plus_days(Int(day) - 1)
  if date.year == year { date } else { none }
}

// Returns the nearest epoch, or the later of two. Rounding comes before the year is worked out, so
// it carries into the next day or year. It's none if two digits can't name that year.
pub fn nearest(given: Instant) -> Fitted<Epoch>? {
  // These are the starts of 1957 and 2057.
  claim (result is not none)
    == (-410_227_200_000_000 <= given.moment.micros() + 432 < 2_745_532_800_000_000)
  claim if result is some(fit) {
    is_nearest(fit.value, given) and fit.was_rounded == not is_exactly(fit.value, given)
  }

  micros = given.moment.micros()
  ticks =
    (micros + micros_per_tick / 2).floor_div(micros_per_tick) + days_before_1970 * ticks_per_day
  if ticks < 0 { return none }

  // Four years have 1,461 days, and the fourth is the leap year.
  year = try Year.of(first_year + (ticks / ticks_per_day * 4 + 3) / 1461)
  day = Decimal8.units(ticks - days_before(year) * ticks_per_day) + 1
  Fitted {
    value: Epoch { year, day },
    was_rounded: given.has_more or micros % micros_per_tick != 0,
  }
}

// Returns the exact time of an epoch.
pub fn moment_of(epoch: Epoch) -> Moment {
  claim result.micros() == micros_of(epoch)

  ticks = (days_before(epoch.year) - days_before_1970 - 1) * ticks_per_day + epoch.day.units
  Moment.epoch() + 1us * (ticks * micros_per_tick)
}

// Counts from the start of the first year.
fn days_before(year: Year) -> Int { (year - first_year) * 365 + (year - first_year) / 4 }

// The part of each day in which a bundle is valid, such as the night.

const minutes_per_day = 24 * 60
const micros_per_minute = 60_000_000

type MinuteOfDay = Int where 0 <= it < minutes_per_day

// These are in UTC. If `closes` is before `opens`, the hours run through midnight.
pub data Hours { opens: MinuteOfDay, closes: MinuteOfDay } where opens != closes

// Reads local hours such as "23:00-06:00", and their zone's offset from UTC, such as "-05:00".
pub fn parse(range: Str, zone: Str) -> Hours? {
  (from, until) = range.cut('-')
  offset = try parse_offset(zone)
  opens = (try parse_minutes(from) - offset).floor_mod(minutes_per_day)
  closes = (try parse_minutes(try until) - offset).floor_mod(minutes_per_day)
  if opens == closes { return none }
  Hours { opens, closes }
}

fn parse_offset(zone: Str) -> Int? {
  if zone.strip_prefix("-") is some(behind) { return -(try parse_minutes(behind)) }
  parse_minutes(try zone.strip_prefix("+"))
}

fn parse_minutes(text: Str) -> Int? {
  [hh, mm] = text.split(':').list()[..] else return none
  if hh.size != 2 or mm.size != 2 { return none }
  minute = try mm.parse_digits(10)
  total = 60 * (try hh.parse_digits(10)) + minute
  if minute < 60 and total <= minutes_per_day { total } else { none }
}

// Whether a clock that shows this moment is within the hours.
pub spec fn Hours.include(self, moment: Moment) -> Bool {
  minute = moment.micros().floor_div(micros_per_minute).floor_mod(minutes_per_day)
  if @opens < @closes { @opens <= minute < @closes } else { minute >= @opens or minute < @closes }
}

// Whether the hours have begun, and have at least that long to run.
pub fn Hours.last_for(self, duration: Duration, now: Moment) -> Bool {
  duration.micros() <= @micros_left(now)
}

// When the hours next begin or end.
pub fn Hours.next_change(self, now: Moment) -> Moment {
  left = @micros_left(now)
  if left > 0 { now + 1us * left } else { @next_opening(now) }
}

pub fn Hours.next_opening(self, now: Moment) -> Moment {
  now + (24h - 1us * @micros_since_opening(now))
}

// This is above 0 only within the hours.
fn Hours.micros_left(self, now: Moment) -> Int {
  (@closes - @opens).floor_mod(minutes_per_day) * micros_per_minute - @micros_since_opening(now)
}

fn Hours.micros_since_opening(self, now: Moment) -> Int {
  (now.micros() - @opens * micros_per_minute).floor_mod(minutes_per_day * micros_per_minute)
}

expect parse("23:00-06:00", "-05:00") == Hours { opens: 4 * 60, closes: 11 * 60 }
expect parse("00:00-24:00", "+00:00") is none
expect parse("01:00-24:00", "+05:30") == Hours { opens: 19 * 60 + 30, closes: 18 * 60 + 30 }
expect parse(each("23:00", "23:60-06:00", "25:00-06:00", "3:00-6:00", "-"), "-05:00") is none
expect parse("23:00-06:00", each("05:00", "-5", "Z")) is none

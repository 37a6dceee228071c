pub fn at(hour: Int) -> Moment { Moment.epoch() + 1h * hour }

pub const nightly = "23:00-06:00"

// It expires that long after `at(0)`. With a `range` of hours in UTC, it's valid only in those.
pub fn terms(name: Name, size: ByteCount, lasts: Duration, range: Str? = none) -> Terms {
  daily = range.map(it => hours.parse(it, "+00:00") else panic("not hours"))
  Terms { name, size, expires: at(0) + lasts, hours: daily }
}

test "a night bundle is valid from its opening until a minute before it closes" {
  night = terms("night", 10, 168h, nightly)
  expect night.is_valid(each(at(23), at(24), at(30) - 60s))
  expect not night.is_valid(each(at(23) - 1us, at(30) - 59s, at(30), at(36)))
}

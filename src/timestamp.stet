// A time that a caller sends. An offset can push one such as 9999-12-31T23:59:59-05:00 past the
// years that RFC 3339 can write in UTC, and then no client could read a reply that showed it.
pub type Timestamp = Moment
  where year_0 <= it < year_10_000, "must be within the years 0 to 9999, in UTC"

const year_0 = Moment.from_seconds(-62_167_219_200)
const year_10_000 = Moment.from_seconds(253_402_300_800)

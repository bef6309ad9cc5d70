// A season is one game: an instructor, the terms that every team plays by, and a calendar.
import json { Json }

pub type Name = Text where not it.is_blank() and it.size <= 200, "must have 1 to 200 bytes"

pub type Days = Int where 1 <= it <= 100
pub type DailyDigs = Int where 1 <= it <= 50
pub type SampleCount = Int where 1 <= it <= 100

// What each team may spend. There are fewer dates than tubes, so that a team has to choose.
pub data Terms is Json {
  field_days: Days = 10,
  digs_per_day: DailyDigs = 3,
  tubes: SampleCount = 10,
  dates: SampleCount = 5,
  lab_days: Days = 3,
}

pub data Season { instructor: Text, name: Name, terms: Terms }

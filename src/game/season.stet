// A season is one game: an instructor, the terms that every team plays by, and a calendar.
import json { Json }
import ./refusal { Refusal }

pub type Name = Text where not it.is_blank() and it.size <= 200, "must have 1 to 200 bytes"

pub type Days = Int where 1 <= it <= 100
pub type DailyDigs = Int where 1 <= it <= 50
pub type SampleCount = Int where 1 <= it <= 100

// What each team may spend. There are fewer dates than tubes, so that a team has to choose.
pub data Terms is Json {
  field_days: Days = 10,
  digs_per_day: DailyDigs = 3,
  tubes: SampleCount = 10,
  dates: SampleCount = 5,
  lab_days: Days = 3,
}

// Days go on after the last field day, so that results can arrive and teams can write up.
pub data Season {
  instructor: Text,
  name: Name,
  terms: Terms,
  day: Int = 1,
  is_closed: Bool = false,
}

pub fn Season.check_open(self) {
  claim fails == @is_closed

  if @is_closed { fail Refusal.season_closed }
}

pub fn Season.check_field_day(self) {
  @check_open()
  if @day > @terms.field_days { fail Refusal.fieldwork_over }
}

// The instructor names the new day, so that asking twice doesn't cost the teams a second one.
pub fn Season.begin_day(edit self, day: Int) {
  claim succeeds == (not @is_closed and 0 <= day - old @day <= 1)
  claim self == if succeeds { Season { ..old self, day } } else { old self }

  @check_open()
  if day != @day and day != @day + 1 { fail Refusal.not_tomorrow }
  @day = day
}

// Names for shifts, and their order in time.
import json { Json }
import time

// `order` is part of stored keys, so it mustn't change.
pub table Period | order: Int {
  day            | 1
  evening        | 2
  night          | 3
}

pub Period is Json

// A night shift has the date on which it starts.
pub data ShiftId is Json { date: time.Date, period: Period }

// Grows with time, and is different for each shift.
pub fn ShiftId.position(self) -> Int { @date.day_number() * 10 + @period.order }

pub proof fn positions_follow_time(a: ShiftId, b: ShiftId) {
  claim if a.date.day_number() < b.date.day_number() { a.position() < b.position() }
  claim if a.position() == b.position() { a.period == b.period }
  claim if a.date == b.date and a.period != b.period and (a.period is :day or b.period is :night) {
    a.position() < b.position()
  }
}

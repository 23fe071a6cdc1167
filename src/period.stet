// The stretch of time that a report covers.
import error

// It includes `from` but not `to`, so that one period can start where another ends.
pub data Period { from: Moment?, to: Moment? }

pub fn Period.new(from: Moment?, to: Moment?) -> Period {
  if from is some(start) and to is some(end) and end < start {
    fail error.bad_request("`to` is before `from`", code: "ends_before_start")
  }

  Period { from, to }
}

pub fn Period.has(self, time: Moment) -> Bool {
  not (@from is some(start) and time < start) and not (@to is some(end) and time >= end)
}

// The stretch of time that a report covers.
import error

// It includes `from` but not `to`, so that one period can start where another ends.
pub data Period { from: Moment?, to: Moment? }

pub fn Period.new(from: Moment?, to: Moment?) -> Period {
  if from is some(start) and to is some(end) and end < start {
    fail error.bad_request("`to` is before `from`", code: "ends_before_start")
  }

  Period { from, to }
}

pub fn Period.has(self, time: Moment) -> Bool {
  // The report's claims rest on this function, so they wouldn't notice a slip here.
  claim result == ((@from else time) <= time and (@to is none or time < (@to else time)))

  not (@from is some(start) and time < start) and not (@to is some(end) and time >= end)
}

// Whether `later` starts where `earlier` ends, and the two make up this period.
pub spec fn Period.is_made_of(self, earlier: Period, later: Period) -> Bool {
  earlier.from == @from
    and later.to == @to
    and earlier.to is some(middle)
    and later.from == some(middle)
    and (@from else middle) <= middle <= (@to else middle)
}

// When an upload's dated calls may start.
import time { YearMonth }
import ./calls { Unmatched }

// The invoice's month, and when its upload began.
pub data Window { month: YearMonth, began_at: Moment }

pub spec fn Window.has(self, start: Moment) -> Bool {
  time.date(start).year_month() == @month and start <= @began_at
}

// Returns why a call that starts then doesn't count, if it doesn't.
pub fn Window.fault(self, start: Moment) -> Unmatched? {
  claim (result is none) == @has(start)

  if time.date(start).year_month() != @month { return :outside_month }
  if start > @began_at { :in_future } else { none }
}

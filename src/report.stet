// The figures for one project over a period of time.
import json { Json }
import ./failures
import ./ledger { Ledger }
import ./period { Period }
import ./releases { Releases }
import ./summary { Summary }

pub data Report is Json { releases: Releases, recovery: Recovery }
pub data Recovery { recovered: Summary, ongoing: Size }

pub fn Report.new(ledger: Ledger, period: Period) -> Report {
  Report { releases: releases.in_period(ledger, period), recovery: recovery_in(ledger, period) }
}

fn recovery_in(ledger: Ledger, period: Period) -> Recovery {
  found = failures.in_period(ledger, period)
  lengths = found.filter_map(failure => failure.recovery_time())
  Recovery { recovered: Summary(lengths), ongoing: found.size - lengths.size }
}

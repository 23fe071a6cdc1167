// Which changes a deployment introduced to its environment.
import json { Json }
import ./arrivals { Arrivals }
import ./ledger { Ledger }

// With `unknown`, the deployment may have introduced more than is listed as `introduced`.
pub type Certainty = known | unknown

pub data Contents is Json {
  ancestry: Certainty,
  introduced: List<Text>,

  // It contains these, but so may an earlier deployment.
  possibly_introduced: List<Text>,
  missing_commits: List<Text>,
}

// `position` is the deployment's, in the ledger.
pub fn Contents.new(ledger: Ledger, position: Size) -> Contents {
  history = ledger.history
  arrivals = Arrivals(ledger, ledger.attempts[position].environment)
  var introduced = List<Text>(), possibly_introduced = List<Text>()
  for change in history.changes_where(commit => arrivals.carriers[commit] == position) {
    is_certain = arrivals.of(change.number) is :by(_)
    edit ids = if is_certain { introduced } else { possibly_introduced }
    ids.push(history.ids[change.number])
  }

  missing = arrivals.gaps.filter(gap => gap.carrier == position)
  Contents {
    ancestry: if missing.is_empty() and possibly_introduced.is_empty() { :known } else { :unknown },
    introduced,
    possibly_introduced,
    missing_commits: missing.map<Text>(gap => history.ids[gap.commit]).sorted(),
  }
}

// All that's known about one project, in the order that it happened. A read builds this afresh, so
// it doesn't matter in which order the records came. This file has what a read can ask of it.
part ledger/loading, ledger/loading_spec

import ./ancestry { is_at_most }
import ./facts { Commit, Project, Status }
import ./history { History }
import ./lineage { Lineage, Pair }
import ./marks
import ./state { State }

// A ledger's records are those of facts.stet, with their ids, and with numbers in place of the ids
// that they name. `head` is the number of a deployment's commit.
pub data Deployment { id: Text, environment: Text, head: Size, status: Status, finished_at: Moment }

pub fn Deployment.succeeded_in(self, environment: Str) -> Bool {
  @status is :succeeded and @environment == environment
}

// `undone` and `restored` are deployments' positions.
pub data Rollback { id: Text, environment: Text, undone: Size, restored: Size, finished_at: Moment }

// `cause` is a deployment's position.
pub data Incident { id: Text, cause: Size?, started_at: Moment, resolved_at: Moment? }

// Deployments and rollbacks go by time, and then by id.
// A deployment is referred to by its position in `deployments`.
pub type Ledger {
  pub readonly project: Project,
  pub readonly history: History,
  pub readonly lineage: Lineage,
  pub readonly is_marked: List<Bool>,  // as abandoned, by commit
  pub readonly deployments: List<Deployment>,
  pub readonly rollbacks: List<Rollback>,
  pub readonly incidents: List<Incident>,
}
  claim @lineage.is_copy.size == @history.commits.size and are_posted(@lineage.pairs, @history)
  claim @is_marked.size == @history.commits.size
  claim every later in 0..@deployments.size {
    every earlier in 0..later {
      @deployments[earlier].finished_at <= @deployments[later].finished_at
    }
  }
  claim every later in 0..@rollbacks.size {
    every earlier in 0..later {
      @rollbacks[earlier].finished_at <= @rollbacks[later].finished_at
    }
  }

pub spec fn are_posted(pairs: [Pair], history: History) -> Bool {
  every pair in pairs {
    history.date_of(pair.commit) is not none and history.date_of(pair.original) is not none
  }
}

pub spec fn Ledger.is_copy(self, commit: Int) -> Bool {
  any pair in @lineage.pairs { pair.commit == commit }
}

pub spec fn Ledger.is_change(self, commit: Int) -> Bool {
  @history.date_of(commit) is not none and not @is_copy(commit)
}

// Whether, by the ancestry that was posted, `head` contains a commit or any copy of it.
pub spec fn Ledger.contains(self, head: Int, commit: Int) -> Bool {
  // A missing commit has no copies.
  claim if @history.is_missing(commit) { result == @history.ancestry.contains(head, commit) }

  any holder in 0..@history.commits.size {
    @lineage.holds(holder, commit) and @history.ancestry.contains(head, holder)
  }
}

// Returns, for each commit, the position of the first of `heads` that contains it or a copy of it.
pub fn Ledger.first_containing(self, heads: [Size?]) -> List<Size?> {
  claim result.size == @history.commits.size and @lineage.puts_originals_first(result)
  claim every commit in 0..result.size {
    if result[commit] is some(at) {
      at < heads.size and heads[at] is some(head) and @contains(head, commit)
    }
  }

  claim every commit in 0..result.size {
    every at in 0..heads.size {
      if heads[at] is some(head) and @contains(head, commit) { is_at_most(result[commit], at) }
    }
  }

  @lineage.least_of_holders(@history.ancestry.first_containing(heads))
}

// A change is a commit that was posted, and isn't a copy.
pub data Change { number: Size, committed_at: Moment }

// The history has that commit, with that date.
pub spec fn Change.is_posted_in(self, history: History) -> Bool {
  history.date_of(@number) == some(@committed_at)
}

pub spec fn is_oldest_first(changes: [Change]) -> Bool {
  every later in 0..changes.size {
    every earlier in 0..later { changes[earlier].committed_at <= changes[later].committed_at }
  }
}

// Returns the changes that pass a test, oldest first.
pub fn Ledger.changes_where(self, is_wanted: fn(Size) -> Bool) -> List<Change> {
  claim every change in result {
    change.is_posted_in(@history) and @is_change(change.number) and is_wanted(change.number)
  }

  claim every number in 0..@history.commits.size {
    not @is_change(number)
      or not is_wanted(number)
      or any change in result { change.number == number }
  }

  claim result.all_distinct(change => change.number)
  claim is_oldest_first(result)

  var changes = List<Change>()
  for number, posted in @history.commits {
    invariant every change in changes {
      change.number < number
        and change.is_posted_in(@history)
        and @is_change(change.number)
        and is_wanted(change.number)
    }

    invariant changes.all_distinct(change => change.number)
    invariant every done in 0..number {
      not @is_change(done) or not is_wanted(done) or any change in changes { change.number == done }
    }

    if posted is some(commit) and not @lineage.is_copy[number] and is_wanted(number) {
      changes.push(Change { number, committed_at: commit.committed_at })
    }
  }

  changes.sort_by(change => (change.committed_at, @history.ids[change.number][..]))
  changes
}

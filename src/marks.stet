// Which commits are marked as abandoned. Whether that counts is up to `Pipeline.standing_of`.
import ./history { History }
import ./state { State }

pub spec fn has_mark(state: State, name: Str, id: Str, at: Moment, is_abandoned: Bool) -> Bool {
  state.marks.row((name, id, at, is_abandoned)) is not none
}

// It was abandoned at some time, and wasn't reopened then or later.
pub spec fn is_marked(state: State, name: Str, id: Str) -> Bool {
  any at: Moment {
    has_mark(state, name, id, at, true) and every other: Moment {
      if has_mark(state, name, id, other, false) { other < at }
    }
  }
}

data Mark { at: Moment, is_abandoned: Bool }

fn Mark.overrides(self, other: Mark) -> Bool {
  @at > other.at or (@at == other.at and other.is_abandoned and not @is_abandoned)
}

// Returns, for each commit, whether its deciding mark says that it's abandoned.
pub fn load(state: State, name: Str, history: History) -> List<Bool> {
  claim result.size == history.ids.size
  claim every commit, id in history.ids { result[commit] == is_marked(state, name, id) }

  var deciding = List<Mark?>.filled(history.ids.size, none)
  for row in state.marks.all().under(name) {
    invariant deciding.size == history.ids.size and every commit, id in history.ids {
      if deciding[commit] is some(mark) { has_mark(state, name, id, mark.at, mark.is_abandoned) }
    }

    invariant every commit, id in history.ids {
      every at: Moment {
        every is_abandoned: Bool {
          if has_mark(state, name, id, at, is_abandoned)
              and not _rest.rows_left().has((name, id, at, is_abandoned)) {
            deciding[commit] is some(mark) and not Mark { at, is_abandoned }.overrides(mark)
          }
        }
      }
    }

    (_, id, at, is_abandoned) = row.key()
    (commit, mark) = (history.number_of_posted(id), Mark { at, is_abandoned })
    if deciding[commit] is some(other) and not mark.overrides(other) { continue }
    deciding[commit] = mark
  }

  deciding.map(mark => mark?.is_abandoned == true)
}

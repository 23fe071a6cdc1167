// The cursors of a project's list of deployments. Each names the project and the last deployment of
// a page. A cursor stays good, even if that deployment or all the older ones are withdrawn.
import codec
import ./state { RecordKey, State, TimeKey }

pub fn after(project: Str, id: Str) -> Text { codec.base64_url("{project}/{id}") }

// Returns where a cursor's page ended, or none if no page of this project could have given it.
pub fn place_of(state: State, project: Str, cursor: Str) -> TimeKey? {
  decoded = try codec.from_base64_exact(cursor, codec.base64_url_safe)
  id = try (try decoded.utf8()).strip_prefix("{project}/")
  place: TimeKey = (project, (try state.posted_deployment(project, id)).finished_at, id)
  is_given_now = state.deployments.has((project, id)) and has_older(state, place)
  if is_given_now or state.past_cursors.has((project, id)) { place } else { none }
}

// The page that ends with the oldest deployment gives no cursor.
fn has_older(state: State, place: TimeKey) -> Bool {
  state.deployments.all_by(it => it.time).under(place.0).before(place).limit(1).count() > 0
}

// Returns the deployment whose cursor no page will give once the one at `place` is withdrawn.
// That's itself, or if it's the oldest, the one that becomes the oldest.
pub fn lost_without(state: State, place: TimeKey) -> RecordKey? {
  if has_older(state, place) { return (place.0, place.2) }
  newer = state.deployments.all_by(it => it.time).under(place.0).after(place)
  newer.limit(1).keys().first()
}

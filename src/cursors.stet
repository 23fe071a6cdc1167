// The cursors of a project's list of deployments. Each names the project and the last deployment of
// a page. Deployments are never changed or removed, so a cursor stays good.
import codec
import ./state { State, TimeKey }

pub fn after(project: Str, id: Str) -> Text { codec.base64_url("{project}/{id}") }

// Returns where a cursor's page ended, or none if no page of this project could have given it.
pub fn place_of(state: State, project: Str, cursor: Str) -> TimeKey? {
  decoded = try codec.from_base64_exact(cursor, codec.base64_url_safe)
  id = try (try decoded.utf8()).strip_prefix("{project}/")
  place: TimeKey = (project, (try state.deployments.get((project, id))).finished_at, id)

  // The page that ends with the oldest deployment gives no cursor.
  older = state.deployments.all_by(it => it.time).under(project).before(place)
  if older.limit(1).count() > 0 { place } else { none }
}

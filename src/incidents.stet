// The route that takes incidents. One is posted again to give its cause or its end.
import error
import json { Json }
import server/http { Request, Response, Staff }
import server/verbs { Verbs }
import ./calendar { ShownTime }
import ./facts { Id, Incident }
import ./state { database }

pub fn add_routes(edit router: http.Router<Text>) {
  router.write("POST /projects/:project/incidents", add)
}

data NewIncident is Json { id: Id, started_at: Moment, deployment: Id?, resolved_at: Moment? }

data IncidentJson { id: Id, started_at: ShownTime, deployment: Id?, resolved_at: ShownTime? }
IncidentJson is Json { writes_null = true }

fn add(caller: Staff<Text>, request: Request, project: Str, new: NewIncident) -> Response {
  NewIncident { id, started_at, deployment, resolved_at } = new
  database.write(request, caller, (state, tx) => {
    known = state.incidents.get((project, id))
    is_new = known is none

    // Callers see the order of these refusals. An end that was never set is also before the start,
    // so `too_long_ago` comes first and names the real fault. As on the other routes, it mustn't
    // hide a 404, though `ends_before_start` does.
    if is_new and state.projects.has(project) {
      facts.check_not_too_long_ago(min(started_at, resolved_at else started_at))
    }

    if resolved_at is some(end) and end < started_at {
      fail error.new(422, "it's resolved before it started", code: "ends_before_start")
    }

    reported = Incident { started_at, deployment, resolved_at }
    production = state.project(project).production
    if reported.deployment is some(cause)
        and state.named_deployment(project, cause).environment != production {
      fail error.new(422, "that deployment wasn't to production", code: "not_a_release")
    }

    facts.check_has_happened(resolved_at else started_at, tx.now)
    incident = (known else reported).merged_with(reported) else fail error.conflict(
      "it contradicts what's known of that incident",
      code: "already_recorded",
    )

    state.incidents.put((project, id), incident)
    http.json_of(if known is none { 201 } else { 200 }, to_json(id, incident))
  })
}

fn to_json(id: Id, incident: Incident) -> IncidentJson {
  Incident { started_at, deployment, resolved_at } = incident
  IncidentJson {
    id,
    started_at: calendar.shown(started_at),
    deployment,
    resolved_at: resolved_at.map(calendar.shown),
  }
}

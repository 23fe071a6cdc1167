// The routes for setting up projects.
import error
import json { Json }
import server/http { Request, Response, SignedIn, Staff, Stream }
import server/verbs { Verbs }
import ./facts { Id, Project, Stages }
import ./replies
import ./state { database }

pub fn add_routes(edit router: http.Router<Text>) {
  router.stream("GET /projects", list)
  router.write("PUT /projects/:project", set_up)
}

data ProjectView is Json { name: Text, stages: Stages, production: Id }
data ProjectList is Json { projects: List<ProjectView> }

fn view(name: Str, project: Project) -> ProjectView {
  ProjectView { name, stages: project.stages, production: project.production }
}

fn list(_: SignedIn<Text>, edit out: Stream, request: Request) {
  reply = database.read(request, state => {
    projects = state.projects.all().map(row => view(row.key(), row.value()))
    http.json_of(200, ProjectList { projects })
  })

  replies.send(edit out, reply)
}

data NewProject is Json { stages: Stages = [], production: Id }

fn set_up(caller: Staff<Text>, request: Request, project: Id, new: NewProject) -> Response {
  wanted = Project { stages: new.stages, production: new.production }
  environments = wanted.environments()
  if Set.of(environments).size != environments.size {
    fail error.bad_request("an environment is listed twice", code: "repeated_environment")
  }

  database.write(request, caller, (state, _) => {
    existing = state.projects.get(project)
    if existing is some(known) and known.production != wanted.production {
      fail error.conflict("a project's production can't be changed", code: "production_is_fixed")
    }

    state.projects.put(project, wanted)
    http.json_of(if existing is none { 201 } else { 200 }, view(project, wanted))
  })
}

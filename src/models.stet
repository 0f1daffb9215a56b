// The routes for the catalog of models.
import error
import format { Flat }
import json { Json }
import server/http { Created, Reply, Request, Response }
import server/verbs { Verbs }
import ./access { Engineer, Technician }
import ./equipment { Model, Role }
import ./fields { Label }
import ./paging { Listing, Wanted }
import ./refusals
import ./state { database }

// allow(mass-assignment): an engineer defines every field of a model.
pub fn add_routes(edit router: http.Router<Text>) {
  router.read("GET /models", list)
  router.read("GET /models/:id", show)

  // The largest model, with the longest labels, takes under 3 MB.
  router.with(http.Options { max_body: 4_000_000 }, group => {
    group.write("POST /models", create)
  })
}

data ModelRecord is Json { id: Label, model: Flat<Model> }
data ModelSummary is Json { id: Text, description: Text, role: Role, port_count: Int }

fn list(_: Technician, request: Request, wanted: Wanted) -> Listing<ModelSummary> {
  database.read(request, state => {
    paging.listing(state.models.all().page(wanted.from, wanted.limit, (id, model) => {
      ModelSummary {
        id,
        description: model.description,
        role: model.role,
        port_count: model.ports.size,
      }
    }))
  })
}

fn show(_: Technician, id: Label) -> ModelRecord {
  ModelRecord { id, model: Flat(error.found(database.state().models.get(id)).value) }
}

fn create(engineer: Engineer, request: Request, new: ModelRecord) -> Response {
  if new.model.value.flaw() is some(flaw) { fail refusals.flawed_model(flaw) }
  database.write(request, engineer.caller, (state, _) => {
    if state.models.has(new.id) { fail refusals.id_taken(new.id) }
    state.models.insert(new.id, Frozen.of(new.model.value))
    Created(new).respond()
  })
}

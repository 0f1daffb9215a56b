// The routes for the catalog of models.
import error
import format { Flat }
import json { Json }
import server/http { Created, Reply, Request, Response }
import server/verbs { Verbs }
import ./access { Engineer }
import ./equipment { Model }
import ./fields { Label }
import ./state { database }

// allow(mass-assignment): an engineer defines every field of a model.
pub fn add_routes(edit router: http.Router<Text>) { router.write("POST /models", create) }

data ModelRecord is Json { id: Label, model: Flat<Model> }

fn create(engineer: Engineer, request: Request, new: ModelRecord) -> Response {
  database.write(request, engineer.caller, (state, _) => {
    if state.models.has(new.id) { fail error.conflict("that id is taken", code: "id_taken") }
    state.models.insert(new.id, Frozen.of(new.model.value))
    Created(new).respond()
  })
}

// The routes for the catalog of models.
import error
import format { Flat }
import json { Json }
import server/http { Created, Reply, Request, Response }
import server/verbs { Verbs }
import ./access { Engineer, Technician }
import ./equipment { Model, Role }
import ./fields { Label }
import ./paging { Listing }
import ./paths_in_use
import ./queries { EditOptions, WantedPage }
import ./refusals
import ./specs/in_use { has_units }
import ./specs/light_paths { has_light }
import ./specs/soundness
import ./specs/true_edit
import ./specs/validity
import ./specs/wiring
import ./state { database, State }
import ./trail

pub fn define(edit state: State, id: Label, take model: Model) {
  claim succeeds == ((old state).models.row(id) is none and soundness.is_sound(old model))
  claim if succeeds {
    state.models.row(id) is some(saved) and identical(saved.value, old model)
  }

  // A new model has no units yet, so it changes no unit's role.
  claim if succeeds and validity.all_units_have_models(old state) { not has_units(old state, id) }
  claim every other: Label {
    other == id or identical(state.models.row(other), (old state).models.row(other))
  }

  if model.flaw() is some(flaw) { fail refusals.flawed_model(flaw) }
  if state.models.has(id) { fail refusals.id_taken(id) }
  state.models.insert(id, Frozen.of(model))
}

// The new description applies to every unit of the model at once.
pub fn revise(edit state: State, id: Label, take model: Model, may_remove_paths: Bool) {
  claim if wiring.all_ends_fit(old state) { wiring.all_ends_fit(state) }

  // An edit is never refused without a reason.
  claim if may_remove_paths or soundness.all_models_are_sound(old state) {
    succeeds
      == ((old state).models.row(id) is some(was)
        and soundness.is_sound(old model)
        and (was.role == old model.role or not has_units(old state, id))
        and true_edit.keeps_ports_in_use(old state, id, old model)
        and (may_remove_paths or true_edit.keeps_paths_in_use(old state, id, old model)))
  }

  claim if succeeds {
    state.models.row(id) is some(saved) and identical(saved.value, old model)
  }

  claim if fails { identical(state, old state) }

  // Unless the engineer asks to remove paths, nobody is left in the dark.
  claim identical(state, State { ..old state, models: state.models })
  claim if not may_remove_paths and validity.is_valid(old state) {
    every unit: Label {
      if has_light(old state, unit) { has_light(state, unit) }
    }
  }

  current = error.found(state.models.get(id))
  if model.flaw() is some(flaw) { fail refusals.flawed_model(flaw) }
  installed = state.units.all_with_key(it => it.model, id).keys()
  if model.role != current.role and not installed.is_empty() { fail refusals.role_in_use() }
  for done, unit in installed {
    invariant every i in 0..done { wiring.takes_ends_at(state, installed[i], model) }

    check_ports_in_use(state, unit, model)
  }

  if not may_remove_paths { paths_in_use.check_kept(state, installed, current, model) }
  state.models.put(id, Frozen.of(model))

  prove if not may_remove_paths and validity.is_valid(old state) {
    true_edit.keeps_units_working(old state, state)
  }

  prove every unit: Label {
    if not may_remove_paths and validity.is_valid(old state) and has_light(old state, unit) {
      has_light(state, unit)
    }
  } by {
    true_edit.keeps_light(old state, state, unit)
  }
}

fn check_ports_in_use(state: State, unit: Label, model: Model) {
  claim succeeds == wiring.takes_ends_at(state, unit, model)

  ends = state.ends_at(unit)
  if ends.first_where(((_, end)) => not model.accepts(end.port, end.connector))
      is some((strand, end)) {
    fail refusals.port_in_use(end, strand)
  }
}

pub fn remove(edit state: State, id: Label) {
  claim succeeds == ((old state).models.row(id) is not none and not has_units(old state, id))
  claim if succeeds { state.models.row(id) is none }

  if not state.models.has(id) { fail error.not_found() }
  if state.units.count_by(it => it.model, id) > 0 { fail refusals.model_in_use() }
  state.models.remove(id)
}

// allow(mass-assignment): an engineer defines every field of a model.
pub fn add_routes(edit router: http.Router<Text>) {
  router.read("GET /models", list)
  router.read("GET /models/:id", show)
  router.write("DELETE /models/:id", delete)

  // The largest model, with the longest labels, takes under 3 MB.
  router.with(http.Options { max_body: 4_000_000 }, group => {
    group.write("POST /models", create)
    group.write("PUT /models/:id", update)
  })
}

data ModelRecord is Json { id: Label, model: Flat<Model> }
data ModelSummary is Json { id: Text, description: Text, role: Role, port_count: Int }

fn list(_: Technician, request: Request, wanted: WantedPage) -> Listing<ModelSummary> {
  database.read(request, state => {
    paging.listing(state.models.all().page(wanted.from, wanted.limit, (id, model) => {
      ModelSummary {
        id,
        description: model.description,
        role: model.role,
        port_count: model.ports.size,
      }
    }))
  })
}

fn show(_: Technician, id: Label) -> ModelRecord {
  ModelRecord { id, model: Flat(error.found(database.state().models.get(id)).value) }
}

fn create(engineer: Engineer, request: Request, new: ModelRecord) -> Response {
  database.write(request, engineer.caller, (state, tx) => {
    define(edit state, new.id, new.model.value)
    trail.added(edit tx, :model, new.id)
    Created(new).respond()
  })
}

fn update(
  engineer: Engineer,
  request: Request,
  id: Label,
  model: Model,
  options: EditOptions,
) -> Response {
  claim before revise(_, _, _, may_remove_paths) { may_remove_paths == options.remove_paths }

  database.write(request, engineer.caller, (state, _) => {
    revise(edit state, id, model, may_remove_paths: options.remove_paths)
    http.json_of(200, ModelRecord { id, model: Flat(model) })
  })
}

fn delete(engineer: Engineer, request: Request, id: Label) -> Response {
  database.write(request, engineer.caller, (state, _) => {
    remove(edit state, id)
    http.empty(204)
  })
}

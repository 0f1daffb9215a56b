// The households that the network serves, and their routes.
import error
import json { Json }
import server/http { Created, Reply, Request, Response }
import server/verbs { Verbs }
import ./access { Technician }
import ./fields { Label, Name, Remark }
import ./paging { Listing }
import ./queries { WantedPage }
import ./refusals
import ./specs/validity
import ./state { database, Household, State }
import ./trail

pub fn enroll(edit state: State, id: Label, take household: Household) {
  claim succeeds
    == ((old state).households.row(id) is none
      and validity.is_terminal(old state, old household.unit))
  claim if succeeds { state.households.row(id) == old household }

  if state.households.has(id) { fail refusals.id_taken(id) }
  check_terminal(state, household.unit)
  state.households.insert(id, household)
}

pub fn correct(edit state: State, id: Label, take household: Household) {
  claim succeeds
    == ((old state).households.row(id) is not none
      and validity.is_terminal(old state, old household.unit))
  claim if succeeds { state.households.row(id) == old household }

  if not state.households.has(id) { fail error.not_found() }
  check_terminal(state, household.unit)
  state.households.put(id, household)
}

pub fn remove(edit state: State, id: Label) {
  claim succeeds == ((old state).households.row(id) is not none)
  claim state.households.row(id) is none

  if not state.households.has(id) { fail error.not_found() }
  state.households.remove(id)
}

fn check_terminal(state: State, unit: Label) {
  model = state.model_of(unit) else fail refusals.unknown_unit(unit)
  if model.role is not :terminal { fail refusals.not_a_terminal(unit) }
}

pub fn add_routes(edit router: http.Router<Text>) {
  router.read("GET /households", list)
  router.read("GET /households/:id", show)
  router.write("POST /households", create)
  router.write("PUT /households/:id", update)
  router.write("DELETE /households/:id", delete)
}

pub data HouseholdRecord is Json { id: Label, name: Name, contact: Remark = "", unit: Label }
data HouseholdBody is Json { name: Name, contact: Remark = "", unit: Label }

pub fn record(id: Label, household: Household) -> HouseholdRecord {
  HouseholdRecord { id, name: household.name, contact: household.contact, unit: household.unit }
}

fn list(_: Technician, request: Request, wanted: WantedPage) -> Listing<HouseholdRecord> {
  database.read(request, state => {
    paging.listing(
      state.households.all().page(wanted.from, wanted.limit, (id, row) => record(id, row))
    )
  })
}

fn show(_: Technician, id: Label) -> HouseholdRecord {
  record(id, error.found(database.state().households.get(id)))
}

fn create(technician: Technician, request: Request, new: HouseholdRecord) -> Response {
  database.write(request, technician.caller, (state, tx) => {
    enroll(edit state, new.id, Household { name: new.name, contact: new.contact, unit: new.unit })
    trail.added(edit tx, :household, new.id)
    Created(new).respond()
  })
}

fn update(technician: Technician, request: Request, id: Label, body: HouseholdBody) -> Response {
  database.write(request, technician.caller, (state, _) => {
    household = Household { name: body.name, contact: body.contact, unit: body.unit }
    correct(edit state, id, household)
    http.json_of(200, record(id, household))
  })
}

fn delete(technician: Technician, request: Request, id: Label) -> Response {
  database.write(request, technician.caller, (state, _) => {
    remove(edit state, id)
    http.empty(204)
  })
}

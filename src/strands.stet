// The strands that join units, and their routes.
import error
import json { Json }
import server/http { Created, Reply, Request, Response }
import server/verbs { Verbs }
import ./access { Technician }
import ./fields { Label, Loss, Remark }
import ./paging { Listing }
import ./queries { WantedPage }
import ./refusals
import ./specs/wiring
import ./state { database, End, State, Strand }
import ./trail

pub fn connect(edit state: State, id: Label, take strand: Strand) {
  // A strand is never refused without a reason.
  claim succeeds
    == ((old state).strands.row(id) is none and wiring.has_room_for(old state, id, old strand))
  claim if succeeds { state.strands.row(id) == old strand }

  if state.strands.has(id) { fail refusals.id_taken(id) }
  check_ends(state, id, strand)
  state.strands.insert(id, strand)
}

pub fn correct(edit state: State, id: Label, take strand: Strand) {
  claim succeeds
    == ((old state).strands.row(id) is not none and wiring.has_room_for(old state, id, old strand))
  claim if succeeds { state.strands.row(id) == old strand }

  if not state.strands.has(id) { fail error.not_found() }
  check_ends(state, id, strand)
  state.strands.put(id, strand)
}

pub fn remove(edit state: State, id: Label) {
  claim succeeds == ((old state).strands.row(id) is not none)
  claim state.strands.row(id) is none

  if not state.strands.has(id) { fail error.not_found() }
  state.strands.remove(id)
}

fn check_ends(state: State, id: Label, strand: Strand) {
  if strand.a.unit == strand.b.unit and strand.a.port == strand.b.port { fail refusals.same_port() }
  check_end(state, id, strand.a)
  check_end(state, id, strand.b)
}

// A strand that's being corrected may stay in a port that it's already in.
fn check_end(state: State, id: Label, end: End) {
  model = state.model_of(end.unit) else fail refusals.unknown_unit(end.unit)
  if not model.ports.has(end.port) { fail refusals.unknown_port(end.unit, end.port) }
  if not model.accepts(end.port, end.connector) { fail refusals.wrong_connector(end) }
  if state.strand_in(end.unit, end.port) is some((holder, _)) and holder != id {
    fail refusals.port_taken(end, holder)
  }
}

// allow(mass-assignment): a technician gives every field of a strand's ends.
pub fn add_routes(edit router: http.Router<Text>) {
  router.read("GET /strands", list)
  router.read("GET /strands/:id", show)
  router.write("POST /strands", create)
  router.write("PUT /strands/:id", update)
  router.write("DELETE /strands/:id", delete)
}

data StrandRecord is Json { id: Label, a: End, b: End, loss_cdb: Loss, note: Remark = "" }
data StrandBody is Json { a: End, b: End, loss_cdb: Loss, note: Remark = "" }

fn record(id: Label, strand: Strand) -> StrandRecord {
  StrandRecord { id, a: strand.a, b: strand.b, loss_cdb: strand.loss_cdb, note: strand.note }
}

fn list(_: Technician, request: Request, wanted: WantedPage) -> Listing<StrandRecord> {
  database.read(request, state => {
    paging.listing(
      state.strands.all().page(wanted.from, wanted.limit, (id, row) => record(id, row))
    )
  })
}

fn show(_: Technician, id: Label) -> StrandRecord {
  record(id, error.found(database.state().strands.get(id)))
}

fn create(technician: Technician, request: Request, new: StrandRecord) -> Response {
  database.write(request, technician.caller, (state, tx) => {
    connect(edit state, new.id, Strand {
      a: new.a,
      b: new.b,
      loss_cdb: new.loss_cdb,
      note: new.note,
    })

    trail.added(edit tx, :strand, new.id)
    Created(new).respond()
  })
}

fn update(technician: Technician, request: Request, id: Label, body: StrandBody) -> Response {
  database.write(request, technician.caller, (state, _) => {
    strand = Strand { a: body.a, b: body.b, loss_cdb: body.loss_cdb, note: body.note }
    correct(edit state, id, strand)
    http.json_of(200, record(id, strand))
  })
}

fn delete(technician: Technician, request: Request, id: Label) -> Response {
  database.write(request, technician.caller, (state, _) => {
    remove(edit state, id)
    http.empty(204)
  })
}

// The routes that say where households' light comes from.
import error
import json { Json }
import server/http { Request }
import server/verbs { Verbs }
import ./access { Technician }
import ./fields { Budget, Label }
import ./light { Known, Place, Status, Trace }
import ./paging { Listing, Wanted }
import ./state { database }

pub fn add_routes(edit router: http.Router<Text>) {
  router.read("GET /households/:id/trace", show)
  router.read("GET /traces", list)
}

fn show(_: Technician, request: Request, id: Label) -> Trace {
  database.read(
    request,
    state => light.trace_household(state, error.found(state.households.get(id))),
  )
}

data Summary {
  household: Label,
  status: Status,
  loss_cdb: Int?,
  budget_cdb: Budget?,
  margin_cdb: Int?,
  ends_at: Place,
}

Summary is Json { writes_null = true }

data Filter { margin_below: Int? }
Filter is http.Query { null_is_none = false }

fn list(_: Technician, request: Request, wanted: Wanted, filter: Filter) -> Listing<Summary> {
  database.read(request, state => {
    var known = Known()
    paging.listing(state.households.all().page(wanted.from, wanted.limit, (id, household) => {
      // One page may pass over every household, so only those that are listed get a whole trace.
      if filter.margin_below is some(bound) {
        margin = try light.level_at(state, household, edit known)?.margin()
        if margin >= bound { return none }
      }

      Trace { status, loss_cdb, budget_cdb, margin_cdb, ends_at, .. } =
        light.trace_household(state, household)
      Summary { household: id, status, loss_cdb, budget_cdb, margin_cdb, ends_at }
    }))
  })
}

// The routes that say where households' light comes from.
import error
import json { Json }
import server/http { Request }
import server/verbs { Verbs }
import ./access { Technician }
import ./fields { Budget, Label }
import ./light { Place, Status, Trace }
import ./paging { Listing, Wanted }
import ./state { database }

pub fn add_routes(edit router: http.Router<Text>) {
  router.read("GET /households/:id/trace", show)
  router.read("GET /traces", list)
}

fn show(_: Technician, request: Request, id: Label) -> Trace {
  database.read(
    request,
    state => light.trace_household(state, error.found(state.households.get(id))),
  )
}

data Summary {
  household: Label,
  status: Status,
  loss_cdb: Int?,
  budget_cdb: Budget?,
  margin_cdb: Int?,
  ends_at: Place,
}

Summary is Json { writes_null = true }

fn list(_: Technician, request: Request, wanted: Wanted) -> Listing<Summary> {
  database.read(request, state => {
    paging.listing(state.households.all().page(wanted.from, wanted.limit, (id, household) => {
      Trace { status, loss_cdb, budget_cdb, margin_cdb, ends_at, .. } =
        light.trace_household(state, household)
      Summary { household: id, status, loss_cdb, budget_cdb, margin_cdb, ends_at }
    }))
  })
}

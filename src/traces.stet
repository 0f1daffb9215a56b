// Where each household's light comes from, step by step, and the routes that say so.
import error
import json { Json }
import server/http { Request }
import server/verbs { Verbs }
import ./access { Technician }
import ./budgets { Level }
import ./fields { Budget, Label }
import ./levels { Known }
import ./light { inlet, installed_model, path_into, Place, Step, strand_into }
import ./paging { Listing }
import ./queries { MarginFilter, WantedPage }
import ./specs/light_paths { Chain, lights_unit }
import ./specs/true_level
import ./specs/true_trace
import ./specs/validity { is_valid }
import ./state { database, Household, State }

// What a trace finds where it ends.
pub type Status =
  | lit        // a source
  | unplugged  // a port with no strand
  | dead_end   // a port that nothing inside its unit leads to
  | looped     // a port that it has already been through

// The steps begin at the household, and go back toward the source. Only a lit path has a loss, and
// it has a budget and a margin if its source or its terminal has a budget.
pub data Trace {
  status: Status,
  loss_cdb: Int?,
  budget_cdb: Budget? = none,
  margin_cdb: Int? = none,
  ends_at: Place,
  steps: List<Step>,
}

pub Trace is Json { writes_null = true }

pub fn trace_household(state: State, household: Household) -> Trace {
  claim any port: Label {
    true_trace.is_true_trace(state, Place { unit: household.unit, port }, result)
  }

  // It misses no source: if any path brings the household light, the trace is that path.
  claim if is_valid(state) {
    (result.status is :lit) == light_paths.has_light(state, household.unit) and every chain: Chain {
      if lights_unit(state, household.unit, chain.steps) { result.steps == chain.steps }
    }
  }

  claim if is_valid(state) {
    true_level.receives(state, household.unit, result.loss_cdb, result.margin_cdb)
      and every loss: Int?, margin: Int? {
        if true_level.receives(state, household.unit, loss, margin) {
          loss == result.loss_cdb and margin == result.margin_cdb
        }
      }
  }

  start = inlet(state, household)
  found = trace(state, start)
  prove every chain: Chain {
    if is_valid(state) and lights_unit(state, household.unit, chain.steps) {
      found.status is :lit and found.steps == chain.steps
    }
  } by {
    light_paths.enters_by_only_port(state, household.unit, start.port, chain.steps)
    light_paths.true_trace_finds(state, start, found, chain.steps)
  }

  found
}

// Walks back from the port where light would enter a unit, and keeps every step. If you need only
// the totals, levels.stet is cheaper.
fn trace(state: State, start: Place) -> Trace {
  claim true_trace.is_true_trace(state, start, result)

  var steps = List<Step>(), entered = Set<Place>(), at = start
  loop {
    invariant steps.size % 2 == 0 and true_trace.leads_back(state, start, steps, at)
    invariant every place in entered {
      any step in steps { step.strand is not none and step.to == place }
    }

    if entered.has(at) {
      return Trace { status: :looped, loss_cdb: none, ends_at: at, steps }
    }

    entered.add(at)

    along = strand_into(state, at)
      else return Trace { status: :unplugged, loss_cdb: none, ends_at: at, steps }
    steps.push(along)
    at = along.from

    model = installed_model(state, at.unit)
    if model.role is :source {
      sent = Level { loss_cdb: steps.sum(step => step.loss_cdb), budget_cdb: model.budget_cdb }
      level = sent.received(installed_model(state, start.unit).budget_cdb)
      return Trace {
        status: :lit,
        loss_cdb: level.loss_cdb,
        budget_cdb: level.budget_cdb,
        margin_cdb: level.margin(),
        ends_at: at,
        steps,
      }
    }

    inside = path_into(model, at)
      else return Trace { status: :dead_end, loss_cdb: none, ends_at: at, steps }
    steps.push(inside)
    at = inside.from
  }
}

pub fn add_routes(edit router: http.Router<Text>) {
  router.read("GET /households/:id/trace", show)
  router.read("GET /traces", list)
}

fn show(_: Technician, request: Request, id: Label) -> Trace {
  database.read(request, state => trace_household(state, error.found(state.households.get(id))))
}

data Summary {
  household: Label,
  status: Status,
  loss_cdb: Int?,
  budget_cdb: Budget?,
  margin_cdb: Int?,
  ends_at: Place,
}

Summary is Json { writes_null = true }

fn list(
  _: Technician,
  request: Request,
  wanted: WantedPage,
  filter: MarginFilter,
) -> Listing<Summary> {
  database.read(request, state => {
    var known = Known()
    paging.listing(state.households.all().page(wanted.from, wanted.limit, (id, household) => {
      // One page may pass over every household, so only those that are listed get a whole trace.
      if filter.margin_below is some(bound) {
        margin = try levels.level_at(state, household, edit known)?.margin()
        if margin >= bound { return none }
      }

      Trace { status, loss_cdb, budget_cdb, margin_cdb, ends_at, .. } =
        trace_household(state, household)
      Summary { household: id, status, loss_cdb, budget_cdb, margin_cdb, ends_at }
    }))
  })
}

// Whether one model can take the place of another, given the strands that are plugged in.
import ./equipment { Model }
import ./fields { Label }
import ./renaming { Renames }
import ./specs/soundness { is_sound }
import ./specs/true_fit { has_ports_for, is_in_both, keeps_feed }
import ./state { End }
import ./verdicts { KeptPath, Plug, Problem, Route }

// What's wrong with the new model's role, ports and paths, and the paths in use that it keeps.
// Budgets aren't judged here, since they depend on the rest of the network.
pub data Fit { problems: List<Problem>, paths: List<KeptPath> }

// Only the ports that hold one of `ends` matter, so a smaller model may fit.
pub fn judge(current: Model, new: Model, ends: [End], renames: Renames) -> Fit {
  claim result.problems.is_empty()
    == (new.role == current.role
      and has_ports_for(new, ends, renames)
      and every end in ends { keeps_feed(current, new, ends, renames, end.port) })

  claim if is_sound(current) and is_sound(new) {
    every path: KeptPath {
      result.paths.has(path)
        == (ends.any(end => end.port == path.to) and is_in_both(current, new, ends, renames, path))
    }
  }

  var problems = List<Problem>()
  if new.role != current.role { problems.push(:different_role) }
  problems.append(port_problems(new, ends, renames))

  in_use = Set.of(ends.map(end => end.port))
  var paths = List<KeptPath>()
  for done, end in ends {
    invariant problems.is_empty()
      == (new.role == current.role
        and has_ports_for(new, ends, renames)
        and every i in 0..done { keeps_feed(current, new, ends, renames, ends[i].port) })

    invariant if is_sound(current) and is_sound(new) {
      every path: KeptPath {
        paths.has(path)
          == ((any i in 0..done { ends[i].port == path.to })
            and is_in_both(current, new, ends, renames, path))
      }
    }

    feed = current.feed(end.port) else continue
    if not in_use.has(feed.from) { continue }
    if new.feed(renames.of(end.port)) is some(new_feed) and new_feed.from == renames.of(feed.from) {
      paths.push(KeptPath {
        from: feed.from,
        to: end.port,
        loss_cdb: feed.loss_cdb,
        new_loss_cdb: new_feed.loss_cdb,
      })
    } else {
      problems.push(:missing_path(Route { from: feed.from, to: end.port }))
    }
  }

  Fit { problems, paths }
}

fn port_problems(new: Model, ends: [End], renames: Renames) -> List<Problem> {
  claim result.is_empty() == has_ports_for(new, ends, renames)

  var problems = List<Problem>(), taken = Set<Label>()
  for done, end in ends {
    invariant problems.is_empty() == has_ports_for(new, ends[..done], renames)
    invariant every port: Label {
      taken.has(port) == any i in 0..done { renames.of(ends[i].port) == port }
    }

    plug = Plug { port: end.port, new_port: renames.of(end.port), connector: end.connector }
    if not new.ports.has(plug.new_port) {
      problems.push(:missing_port(plug))
    } else if not new.accepts(plug.new_port, plug.connector) {
      problems.push(:wrong_connector(plug))
    }

    if taken.has(plug.new_port) { problems.push(:shared_port(plug)) }
    taken.add(plug.new_port)
  }

  problems
}

// Whether one model can take the place of another, given the strands that are plugged in.
import json { Json }
import ./effects { Effect }
import ./equipment { Model }
import ./fields { Label, Loss }
import ./renaming { Renames }
import ./specs/soundness { carries, is_sound }
import ./specs/wiring
import ./state { End }

// These name ports as the current model does.
pub type Problem =
  | different_role
  | missing_port(Plug)
  | wrong_connector(Plug)
  | shared_port(Plug)
  | missing_path(Route)
  | over_budget(Harmed)

pub Problem is Json { tag = :member("problem") }

pub data Plug { port: Label, new_port: Label, connector: Label }
pub data Route { from: Label, to: Label }
pub data Harmed { household: Label }
pub data KeptPath { from: Label, to: Label, loss_cdb: Loss, new_loss_cdb: Loss }

pub data Verdict is Json {
  fits: Bool,
  problems: List<Problem>,
  paths: List<KeptPath>,
  households: List<Effect> = [],
}

// Every end gets a port of its own, which accepts it.
pub spec fn has_ports_for(new: Model, ends: [End], renames: Renames) -> Bool {
  every i in 0..ends.size {
    wiring.takes(new, renames.of(ends[i].port), ends[i].connector)
      and every j in 0..i { renames.of(ends[j].port) != renames.of(ends[i].port) }
  }
}

// If light reaches `port` from another port that's in use, it would still do so.
spec fn keeps_light(
  current: Model,
  new: Model,
  ends: [End],
  renames: Renames,
  port: Label,
) -> Bool {
  if current.feed(port) is some(feed) and ends.any(end => end.port == feed.from) {
    new.feed(renames.of(port)) is some(new_feed) and new_feed.from == renames.of(feed.from)
  } else {
    true
  }
}

// The same, in terms of the models' paths and not of the code that searches them.
pub spec fn keeps_paths_to(
  current: Model,
  new: Model,
  ends: [End],
  renames: Renames,
  to: Label,
) -> Bool {
  every from: Label, loss: Loss {
    if ends.any(end => end.port == from) and carries(current, from, to, loss) {
      any new_loss: Loss { carries(new, renames.of(from), renames.of(to), new_loss) }
    }
  }
}

proof fn feeds_are_all_paths(current: Model, new: Model, ends: [End], renames: Renames, to: Label) {
  about keeps_paths_to(current, new, ends, renames, to)
  claim if is_sound(current) and is_sound(new) {
    keeps_light(current, new, ends, renames, to) == keeps_paths_to(current, new, ends, renames, to)
  }

  if is_sound(current) and is_sound(new) {
    if current.feed(to) is some(feed) { prove carries(current, feed.from, to, feed.loss_cdb) }
    if new.feed(renames.of(to)) is some(feed) {
      prove carries(new, feed.from, renames.of(to), feed.loss_cdb)
    }
  }
}

// Both models have the path, with these losses, and it begins at a port that's in use.
pub spec fn is_in_both(
  current: Model,
  new: Model,
  ends: [End],
  renames: Renames,
  path: KeptPath,
) -> Bool {
  ends.any(end => end.port == path.from)
    and carries(current, path.from, path.to, path.loss_cdb)
    and carries(new, renames.of(path.from), renames.of(path.to), path.new_loss_cdb)
}

// Only the ports that hold one of `ends` matter, so a smaller model may fit.
pub fn judge(current: Model, new: Model, ends: [End], renames: Renames) -> Verdict {
  claim result.fits
    == (new.role == current.role
      and has_ports_for(new, ends, renames)
      and every end in ends { keeps_light(current, new, ends, renames, end.port) })

  claim if is_sound(current) and is_sound(new) {
    result.fits
      == (new.role == current.role
        and has_ports_for(new, ends, renames)
        and every end in ends { keeps_paths_to(current, new, ends, renames, end.port) })
  }

  claim if is_sound(current) and is_sound(new) {
    every path: KeptPath {
      result.paths.has(path)
        == (ends.any(end => end.port == path.to) and is_in_both(current, new, ends, renames, path))
    }
  }

  var problems = List<Problem>()
  if new.role != current.role { problems.push(:different_role) }
  problems.append(port_problems(new, ends, renames))

  in_use = Set.of(ends.map(end => end.port))
  var paths = List<KeptPath>()
  for done, end in ends {
    invariant problems.is_empty()
      == (new.role == current.role
        and has_ports_for(new, ends, renames)
        and every i in 0..done { keeps_light(current, new, ends, renames, ends[i].port) })

    invariant if is_sound(current) and is_sound(new) {
      every path: KeptPath {
        paths.has(path)
          == ((any i in 0..done { ends[i].port == path.to })
            and is_in_both(current, new, ends, renames, path))
      }
    }

    feed = current.feed(end.port) else continue
    if not in_use.has(feed.from) { continue }
    if new.feed(renames.of(end.port)) is some(new_feed) and new_feed.from == renames.of(feed.from) {
      paths.push(KeptPath {
        from: feed.from,
        to: end.port,
        loss_cdb: feed.loss_cdb,
        new_loss_cdb: new_feed.loss_cdb,
      })
    } else {
      problems.push(:missing_path(Route { from: feed.from, to: end.port }))
    }
  }

  Verdict { fits: problems.is_empty(), problems, paths }
}

fn port_problems(new: Model, ends: [End], renames: Renames) -> List<Problem> {
  claim result.is_empty() == has_ports_for(new, ends, renames)

  var problems = List<Problem>(), taken = Set<Label>()
  for done, end in ends {
    invariant problems.is_empty() == has_ports_for(new, ends[..done], renames)
    invariant every port: Label {
      taken.has(port) == any i in 0..done { renames.of(ends[i].port) == port }
    }

    plug = Plug { port: end.port, new_port: renames.of(end.port), connector: end.connector }
    if not new.ports.has(plug.new_port) {
      problems.push(:missing_port(plug))
    } else if not new.accepts(plug.new_port, plug.connector) {
      problems.push(:wrong_connector(plug))
    }

    if taken.has(plug.new_port) { problems.push(:shared_port(plug)) }
    taken.add(plug.new_port)
  }

  problems
}

// What's true of every saved model. It's written apart from `Model.flaw`, which checks a request.
import ../equipment { InnerPath, Model }
import ../fields { Label, Loss }
import ../state { State }

pub spec fn names(path: InnerPath, port: Label) -> Bool { path.from == port or path.to == port }

// No path but the one at `index` names the port.
pub spec fn has_to_itself(paths: [InnerPath], index: Int, port: Label) -> Bool {
  every other in 0..paths.size { other == index or not names(paths[other], port) }
}

pub spec fn is_sound(model: Model) -> Bool {
  (model.role is not :terminal or model.ports.size == 1)
    and (model.role is :passive or model.paths.is_empty())
    and (model.role is not :passive or model.budget_cdb is none)
    and every index, path in model.paths {
      model.ports.has(path.from)
        and model.ports.has(path.to)
        and path.from != path.to
        and has_to_itself(model.paths, index, path.to)
        and (not path.two_way or has_to_itself(model.paths, index, path.from))
    }
}

pub spec fn all_models_are_sound(state: State) -> Bool {
  every id: Label {
    if state.models.row(id) is some(model) { is_sound(model) }
  }
}

// Light that enters the model at `from` leaves at `to`, and loses this much on the way.
pub spec fn carries(model: Model, from: Label, to: Label, loss: Loss) -> Bool {
  any path in model.paths {
    path.loss_cdb == loss
      and ((path.from == from and path.to == to)
        or (path.two_way and path.to == from and path.from == to))
  }
}

// The same, whatever it loses.
pub spec fn crosses(model: Model, from: Label, to: Label) -> Bool {
  any loss: Loss { carries(model, from, to, loss) }
}

// This is what the rule is for.
pub proof fn one_way_in(model: Model, to: Label) {
  claim if is_sound(model) {
    every from: Label, loss: Loss, other: Label, other_loss: Loss {
      if carries(model, from, to, loss) and carries(model, other, to, other_loss) {
        from == other and loss == other_loss
      }
    }
  }
}

// How often the paths name the port.
pub spec fn mentions_of(paths: [InnerPath], port: Label) -> Int {
  paths.count(path => path.from == port) + paths.count(path => path.to == port)
}

pub proof fn named_once(paths: [InnerPath], index: Int, port: Label) {
  require 0 <= index < paths.size and names(paths[index], port)
  claim (mentions_of(paths, port) == 1)
    == (paths[index].from != paths[index].to and has_to_itself(paths, index, port))
}

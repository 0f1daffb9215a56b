// What a replacement check answers.
import json { Json }
import ./effects { Effect }
import ./fields { Label, Loss }

// These name ports as the current model does.
pub type Problem =
  | different_role
  | missing_port(Plug)
  | wrong_connector(Plug)
  | shared_port(Plug)
  | missing_path(Route)
  | over_budget(Harmed)

pub Problem is Json { tag = :member("problem") }

pub data Plug { port: Label, new_port: Label, connector: Label }
pub data Route { from: Label, to: Label }
pub data Harmed { household: Label }
pub data KeptPath { from: Label, to: Label, loss_cdb: Loss, new_loss_cdb: Loss }

// It fits just when it has no problems.
pub data Verdict is Json {
  fits: Bool,
  problems: List<Problem>,
  paths: List<KeptPath>,
  households: List<Effect>,
}

// Judges a loss against the budgets of the optics at each end.
import ./fields { Budget }

// Light at some point on its way: what it has lost since its source, and the most that it may lose.
pub data Level { loss_cdb: Int, budget_cdb: Budget? }

// Below zero, it's over budget.
pub fn Level.margin(self) -> Int? { (try @budget_cdb) - @loss_cdb }

// The same light, as it's judged by a terminal that has this budget of its own.
pub fn Level.received(self, own: Budget?) -> Level {
  limit = own else return self
  Level { ..self, budget_cdb: min(limit, @budget_cdb else limit) }
}

// The same light, once it has lost this much more.
pub fn Level.dimmed(self, loss: Int) -> Level { Level { ..self, loss_cdb: @loss_cdb + loss } }

// The same light nearer its source, where it has yet to lose this much.
pub fn Level.before_losing(self, loss: Int) -> Level {
  Level { ..self, loss_cdb: @loss_cdb - loss }
}

// What replacing a unit does to the households whose light meets it.
import json { Json }
import ./fields { Label }
import ./levels { Known }
import ./light { Place }
import ./specs/light_paths { brings_light, Chain }
import ./specs/true_effects
import ./specs/true_spread
import ./specs/upstream
import ./specs/validity { is_valid }
import ./spread
import ./state { State }

// A household that's dark today has no `loss_cdb`.
pub data Effect {
  household: Label,
  loss_cdb: Int?,
  new_loss_cdb: Int,
  margin_cdb: Int?,
  new_margin_cdb: Int?,
}

pub Effect is Json { writes_null = true }

// A household that's over budget already is harmed only by going further over.
pub fn Effect.is_harmful(self) -> Bool {
  @loss_cdb is not none
    and @new_margin_cdb is some(new_margin)
    and new_margin < 0
    and (@margin_cdb is not some(margin) or new_margin < margin)
}

// Has each household whose light starts at, crosses or ends at the unit in `after`, in order of id.
pub fn around(today: State, after: State, unit: Label) -> List<Effect> {
  claim if is_valid(today) and is_valid(after) {
    true_effects.lists_all(today, after, unit, result)
  }

  ids = households_meeting(after, unit)
  var found = List<Effect>(), known_today = Known(), known_after = Known()
  for done, id in ids {
    invariant found.size == done and every i in 0..done { found[i].household == ids[i] }
    invariant if is_valid(today) and is_valid(after) {
      upstream.has_true_levels(today, known_today)
        and upstream.has_true_levels(after, known_after)
        and every effect in found { true_effects.is_true_effect(today, after, effect) }
    }

    household = after.households.get(id) else panic("it has just been found")
    level = levels.level_at(today, household, edit known_today)
    new_level =
      levels.level_at(after, household, edit known_after) else panic("light has led to it")
    found.push(Effect {
      household: id,
      loss_cdb: level?.loss_cdb,
      new_loss_cdb: new_level.loss_cdb,
      margin_cdb: level?.margin(),
      new_margin_cdb: new_level.margin(),
    })
  }

  found
}

fn households_meeting(state: State, unit: Label) -> List<Label> {
  claim if is_valid(state) {
    every id: Label {
      result.has(id)
        == (state.households.row(id) is some(household)
          and true_effects.meets(state, household.unit, unit))
    }
  }

  strands = state.strands.all_with_key(it => it.unit, unit).keys()
  prove every place: Place, chain: Chain {
    if brings_light(state, place, chain.steps) {
      every step in chain.steps {
        true_spread.is_along_any(step, strands) == true_effects.is_strand_of(step, unit)
      }
    }
  }

  spread.households_behind(state, strands)
}

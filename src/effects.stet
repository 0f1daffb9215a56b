// What replacing a unit does to the households whose light meets it.
import json { Json }
import ./fields { Label }
import ./light { Known }
import ./state { State }

// A household that's dark today has no `loss_cdb`.
pub data Effect {
  household: Label,
  loss_cdb: Int?,
  new_loss_cdb: Int,
  margin_cdb: Int?,
  new_margin_cdb: Int?,
}

pub Effect is Json { writes_null = true }

// A household that's over budget already is harmed only by going further over.
pub fn Effect.is_harmful(self) -> Bool {
  @loss_cdb is not none
    and @new_margin_cdb is some(new_margin)
    and new_margin < 0
    and (@margin_cdb is not some(margin) or new_margin < margin)
}

// Has each household whose light starts at, crosses or ends at the unit in `after`, in order of id.
pub fn around(today: State, after: State, unit: Label) -> List<Effect> {
  strands = after.strands.all_with_key(it => it.unit, unit).keys()
  ids = light.households_behind(after, strands)
  var found = List<Effect>(), known_today = Known(), known_after = Known()
  for id in ids {
    household = after.households.get(id) else panic("it has just been found")
    level = light.level_at(today, household, edit known_today)
    new_level = light.level_at(after, household, edit known_after) else panic("light has led to it")
    found.push(Effect {
      household: id,
      loss_cdb: level?.loss_cdb,
      new_loss_cdb: new_level.loss_cdb,
      margin_cdb: level?.margin(),
      new_margin_cdb: new_level.margin(),
    })
  }

  found
}

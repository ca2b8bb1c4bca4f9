// The things that can lead to a shortage, and what would be done instead of each.

must only panic explicitly

import ../model/engine { Action, Control, Engine, Movement, Shovelful }
import ../model/fire { PatchNumber, patch_count }
import ../model/units { Percent }
import ./history { Replay, ajar }
import ./shortages { Supply }

pub table Cause  | supply: Supply {
  // The fire was thin, and got too little coal.
  late_coal      | :steam
  // Coal went on thick patches, while a thin one let cold air through.
  uneven_coal    | :steam
  // Coal went on a fire that was already too thick for the air to pass.
  too_much_coal  | :steam
  door_left_open | :steam
  damper_shut    | :steam
}

// Grams on a patch.
const thin_fire = 20_000
const choked_fire = 40_000
const uneven_by = 8000

const shovelful_g = 5000

// Long enough to open the door and swing a shovel.
const door_seconds = 10

// What a good crew would do in this second, if that isn't what is being done.
pub fn Cause.correction(self, replay: Replay) -> Action? {
  now = replay.engine
  match self {
    :late_coal
      if now.fire.on_grate() < thin_fire * patch_count and now.second >= replay.coal_due_at =>
        :shovel(Shovelful { patch: thinnest_patch(now), grams: shovelful_g })
    :door_left_open
      if now.controls.door > ajar and now.second - replay.door_used_at >= door_seconds =>
        setting(:door, ajar)
    :damper_shut if now.controls.damper < 70 and now.controls.regulator > 0 => setting(:damper, 100)
    else => none
  }
}

// What a good crew would do in place of this action. For most, that's the same action.
pub fn Cause.instead_of(self, action: Action, now: Engine) -> Action {
  :shovel(shovelful) = action else return action
  thinnest = thinnest_patch(now)
  thicker_by = now.fire.patches[shovelful.patch].grams() - now.fire.patches[thinnest].grams()
  match self {
    :uneven_coal if thicker_by > uneven_by => :shovel(Shovelful { ..shovelful, patch: thinnest })
    :too_much_coal if now.fire.on_grate() > choked_fire * patch_count =>
      :shovel(Shovelful { ..shovelful, grams: 0 })
    else => action
  }
}

// Whether an action is of the kind that begins this cause.
pub fn Cause.begins_with(self, action: Action) -> Bool {
  match self {
    :late_coal | :uneven_coal | :too_much_coal => action is :shovel(_)
    :door_left_open => moves(action, :door)
    :damper_shut => moves(action, :damper)
  }
}

fn setting(control: Control, percent: Percent) -> Action { :move(Movement { control, percent }) }

fn moves(action: Action, control: Control) -> Bool {
  action is :move(movement) and movement.control == control
}

fn thinnest_patch(now: Engine) -> PatchNumber {
  now.fire.patches.find_min_by(patch => patch.grams()) else never
}

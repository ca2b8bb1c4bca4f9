// The things that can lead to a shortage, and what would be done instead of each.

must only panic explicitly

import ../model/engine { Action, Control, Controls, Engine, Shovelful, setting }
import ../model/fire { patch_count }
import ../model/units { Gradient, Percent }
import ./history { Deed, Replay, ajar }
import ./shortages { Shortage, Supply }

pub table Cause    | supply: Supply {
  // The fire was thin, and got too little coal.
  late_coal        | :steam
  // Coal went on thick patches, while a thin one let cold air through.
  uneven_coal      | :steam
  // Coal went on a fire that was already too thick for the air to pass.
  too_much_coal    | :steam
  door_left_open   | :steam
  // The damper held the fire back with the regulator open, or with no steam to spare.
  damper_shut      | :steam
  // The injector cooled a boiler that had no steam to spare, with the regulator open or shut.
  water_under_load | :steam
  // The driver took more steam at each stroke than a train that's under way needs.
  long_cutoff      | :steam
  // The level was falling towards the warning, and the injector was off or turned down.
  late_water       | :water
  // The fire was drawn hard with the pressure at the safety valve, which wasted water.
  blowing_off      | :water
  // The fall that the worst moment is on sent the water forward, off the firebox.
  downhill         | :water
  // There was steam to spare before a fall, and the boiler wasn't filled enough for it.
  unready_for_fall | :water
}

// Grams on a patch.
const thin_fire = 20_000
const choked_fire = 40_000
const uneven_by = 8000

const shovelful_g = 5000

// Long enough to open the door and swing a shovel.
const door_seconds = 10

// This much water over the firebox leaves a margin.
pub const safe_level_mm = 100

// On level track. With any more, the boiler would prime.
const fullest_mm = 250

const running_cutoff = 40
const under_way_mm_per_s = 6000

fn has_steam_to_spare(now: Engine) -> Bool { now.boiler.pressure_percent() >= 90 }

pub fn is_cooling_boiler(now: Engine) -> Bool {
  now.controls.injector > 0 and not has_steam_to_spare(now)
}

fn is_starving_fire(now: Engine) -> Bool {
  now.controls.damper < 70 and (now.controls.regulator > 0 or not has_steam_to_spare(now))
}

fn is_unready_for(fall: Gradient, now: Engine) -> Bool {
  now.gradient > fall
    and now.controls.injector < 100
    and has_steam_to_spare(now)
    and now.level_on(fall) < safe_level_mm
    and now.level_on(0) < fullest_mm
}

// Whether this is a cause of that kind of shortage.
pub fn Cause.may_explain(self, shortage: Shortage) -> Bool {
  @supply == shortage.supply
    and (self is not :downhill | :unready_for_fall or shortage.worst.gradient < 0)
}

// Whether this cause is at work in this second, before a shortage that's worst on that gradient.
pub fn Cause.is_at_work(self, replay: Replay, worst_gradient: Gradient) -> Bool {
  @correction(replay, replay.engine, worst_gradient) is not none
}

// What a good crew would do in this second, if that isn't what is being done. `real` is the engine
// as it really was then.
pub fn Cause.correction(self, replay: Replay, real: Engine, worst_gradient: Gradient) -> Action? {
  now = replay.engine
  match self {
    :late_coal
      if now.fire.on_grate() < thin_fire * patch_count and now.second >= replay.coal_due_at =>
        :shovel(Shovelful { patch: now.fire.thinnest_patch(), grams: shovelful_g })
    :door_left_open
      if now.controls.door > ajar and now.second - replay.door_used_at >= door_seconds =>
        setting(:door, ajar)
    :damper_shut if is_starving_fire(real) => setting(:damper, 100)
    :water_under_load if is_cooling_boiler(now) => setting(:injector, 0)
    :long_cutoff
      if now.controls.cutoff > running_cutoff
        and now.controls.regulator > 0
        and now.train.speed_mm_per_s() > under_way_mm_per_s => setting(:cutoff, running_cutoff)
    :late_water if now.controls.injector < 100 and now.true_level_mm() < safe_level_mm =>
      setting(:injector, 100)
    :blowing_off if now.controls.damper > 0 and now.boiler.pressure_percent() >= 98 =>
      setting(:damper, 0)
    :downhill if now.gradient < 0 => :gradient(0)
    :unready_for_fall if is_unready_for(worst_gradient, now) => setting(:injector, 100)
    else => none
  }
}

// What a good crew would do in place of this action. For most, that's the same action.
pub fn Cause.instead_of(self, action: Action, now: Engine) -> Action {
  :shovel(shovelful) = action else return action
  thinnest = now.fire.thinnest_patch()
  thicker_by = now.fire.patches[shovelful.patch].grams() - now.fire.patches[thinnest].grams()
  match self {
    :uneven_coal if thicker_by > uneven_by => :shovel(Shovelful { ..shovelful, patch: thinnest })
    :too_much_coal if now.fire.on_grate() > choked_fire * patch_count =>
      :shovel(Shovelful { ..shovelful, grams: 0 })
    else => action
  }
}

// The deed that left things as they were at a lapse, of all those that were done by then.
pub fn Cause.deed_behind(self, start: Controls, deeds: [Deed]) -> Deed? {
  claim if result is some(deed) { deeds.has(deed) }

  if self == :blowing_off { return deeds[try find_draught(start, deeds)] }
  deeds.last_where(deed => @begins_with(deed.action))
}

// Where a control's last movement comes among some deeds, and what it went from and to.
data LastMovement { at: Size, from: Percent, to: Percent }

// Which deed draws the fire. Turning a control down saves water, so that's only named if nothing
// that was turned up still stands.
fn find_draught(start: Controls, deeds: [Deed]) -> Size? {
  claim if result is some(at) { at < deeds.size }

  var standing = List<LastMovement>()
  if last_movement(:blower, start, deeds) is some(blower) and blower.to > 0 {
    standing.push(blower)
  }

  if last_movement(:damper, start, deeds) is some(damper) { standing.push(damper) }

  turned_up = standing.filter(last => last.to > last.from)
  (turned_up.max_by(last => last.at) else standing.first())?.at
}

fn last_movement(control: Control, start: Controls, deeds: [Deed]) -> LastMovement? {
  at = try deeds.find_last_where(deed => moves(deed.action, control))
  LastMovement {
    at,
    from: setting_after(control, start, deeds[..at]),
    to: setting_after(control, start, deeds[..at + 1]),
  }
}

fn setting_after(control: Control, start: Controls, deeds: [Deed]) -> Percent {
  last = deeds.last_where(deed => moves(deed.action, control))
  if last?.action is some(:move(movement)) { movement.percent } else { start.at(control) }
}

// Whether an action moves the control that's at fault in this cause, or the gradient if that is.
pub fn Cause.is_moved_by(self, action: Action) -> Bool {
  @begins_with(action) and action is not :shovel(_)
}

// Whether an action is of the kind that begins this cause.
fn Cause.begins_with(self, action: Action) -> Bool {
  match self {
    :late_coal | :uneven_coal | :too_much_coal => action is :shovel(_)
    :door_left_open => moves(action, :door)
    :damper_shut => moves(action, :damper)
    :water_under_load | :late_water | :unready_for_fall => moves(action, :injector)
    :long_cutoff => moves(action, :cutoff)
    :blowing_off => moves(action, :damper) or moves(action, :blower)
    :downhill => action is :gradient(_)
  }
}

fn moves(action: Action, control: Control) -> Bool {
  action is :move(movement) and movement.control == control
}

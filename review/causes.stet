// The things that can lead to a shortage. Each has a lapse, by which the mistake is seen, and a
// correction, which a good crew would make. NOTES.md gives the same in words.

must only panic explicitly

import ../model/engine { Action, Control, Controls, Engine, Shovelful, setting }
import ../model/fire { patch_count }
import ../model/units { Gradient, Percent }
import ./history { Deed, Replay, ajar }
import ./shortages { Shortage, Supply }

pub table Cause    | supply: Supply {
  // The fire was thin, and got too little coal.
  late_coal        | :steam
  // Coal went on thick patches, while a thin one let cold air through.
  uneven_coal      | :steam
  // Coal went on a fire that was already too thick for the air to pass.
  too_much_coal    | :steam
  door_left_open   | :steam
  // The damper held the fire back with the regulator open, or with no steam to spare.
  damper_shut      | :steam
  // The injector cooled a boiler that had no steam to spare, with the regulator open or shut.
  water_under_load | :steam
  // The driver took more steam at each stroke than a train that's under way needs.
  long_cutoff      | :steam
  // The level was falling towards the warning, and the injector was off or turned down.
  late_water       | :water
  // The fire was drawn hard with the pressure at the safety valve, which wasted water.
  blowing_off      | :water
  // The fall that the worst moment is on sent the water forward, off the firebox.
  downhill         | :water
  // There was steam to spare before a fall, and the boiler wasn't filled enough for it.
  unready_for_fall | :water
}

// Grams on a patch.
const thin_fire = 20_000
const choked_fire = 40_000
const uneven_by = 8000

const shovelful_g = 5000

// Long enough to open the door and swing a shovel.
const door_seconds = 10

// This much water over the firebox leaves a margin.
pub const safe_level_mm = 100

// On level track. With any more, the boiler would prime.
const fullest_mm = 250

const running_cutoff = 40
const under_way_mm_per_s = 6000

// A damper that's open less than this holds the fire back.
const free_damper = 70

// Percent of the set pressure.
const steam_to_spare_percent = 90
const full_pressure_percent = 98

// Whether a shortage is of the kind that this cause can bring about.
pub fn Cause.could_have_caused(self, shortage: Shortage) -> Bool {
  @supply == shortage.supply
    and (self is not :downhill | :unready_for_fall or shortage.worst.gradient < 0)
}

// ---- Lapses ----

// Whether there's a lapse once a second's actions are done, before a shortage that's worst on that
// gradient.
pub fn Cause.is_lapse(self, replay: Replay, worst_gradient: Gradient) -> Bool {
  now = replay.engine
  controls = now.controls
  match self {
    :late_coal => now.fire.on_grate() < thin_fire * patch_count and now.second >= replay.coal_due_at
    :uneven_coal | :too_much_coal => false  // These are lapses of a shovelful, below.
    :door_left_open => controls.door > ajar and now.second - replay.door_used_at >= door_seconds
    :damper_shut =>
      controls.damper < free_damper and (controls.regulator > 0 or not has_steam_to_spare(now))
    :water_under_load => controls.injector > 0 and not has_steam_to_spare(now)
    :long_cutoff => {
      controls.cutoff > running_cutoff
        and controls.regulator > 0
        and now.train.speed_mm_per_s() > under_way_mm_per_s
    }
    :late_water => controls.injector < 100 and now.true_level_mm() < safe_level_mm
    :blowing_off => controls.damper > 0 and now.boiler.pressure_percent() >= full_pressure_percent
    :downhill => now.gradient < 0
    :unready_for_fall => {
      now.gradient > worst_gradient
        and controls.injector < 100
        and has_steam_to_spare(now)
        and now.level_on(worst_gradient) < safe_level_mm
        and now.level_on(0) < fullest_mm
    }
  }
}

fn has_steam_to_spare(now: Engine) -> Bool {
  now.boiler.pressure_percent() >= steam_to_spare_percent
}

// Whether an action is itself a lapse, on the engine as it is just before. Only a shovelful can be.
pub fn Cause.is_lapse_to_do(self, action: Action, now: Engine) -> Bool {
  :shovel(shovelful) = action else return false
  patches = now.fire.patches
  match self {
    :uneven_coal =>
      patches[shovelful.patch].grams() - patches[now.fire.thinnest_patch()].grams() > uneven_by
    :too_much_coal => now.fire.on_grate() > choked_fire * patch_count
    else => false
  }
}

// Whether a crew that follows the remedy looks for the lapse on the real run, and not on their own.
// An open damper soon gives steam to spare, so a crew that went by their own pressure would shut it
// again. It has to stay open for as long as it really starved the fire.
pub fn Cause.is_judged_on_real_run(self) -> Bool { self == :damper_shut }

// Whether a second without a lapse undoes all the harm of those before it. The water comes back as
// soon as a fall ends, so that fall has no part in a later shortage.
pub fn Cause.is_undone_by_a_break(self) -> Bool { self == :downhill }

// ---- Corrections ----

// What a good crew would do about a lapse, for that second alone.
pub fn Cause.correction(self, now: Engine) -> Action? {
  match self {
    :late_coal => :shovel(Shovelful { patch: now.fire.thinnest_patch(), grams: shovelful_g })
    :uneven_coal | :too_much_coal => none  // The shovelful itself is changed, below.
    :door_left_open => setting(:door, ajar)
    :damper_shut => setting(:damper, 100)
    :water_under_load => none  // It takes more than one action, and is in injector.stet.
    :long_cutoff => setting(:cutoff, running_cutoff)
    :late_water | :unready_for_fall => setting(:injector, 100)
    :blowing_off => setting(:damper, 0)
    :downhill => :gradient(0)
  }
}

// What a good crew would do in place of an action. Unless it's a lapse, that's the same action.
pub fn Cause.instead_of(self, action: Action, now: Engine) -> Action {
  :shovel(shovelful) = action else return action
  if not @is_lapse_to_do(action, now) { return action }
  match self {
    :uneven_coal => :shovel(Shovelful { ..shovelful, patch: now.fire.thinnest_patch() })
    :too_much_coal => :shovel(Shovelful { ..shovelful, grams: 0 })
    else => action
  }
}

// ---- The action that's named ----

// The deed that left things as they were at a lapse, of all those that were done by then.
pub fn Cause.deed_behind(self, start: Controls, deeds: [Deed]) -> Deed? {
  claim if result is some(deed) { deeds.has(deed) }

  if self == :blowing_off { return deeds[try find_draught(start, deeds)] }
  deeds.last_where(deed => @could_name(deed.action))
}

// Where a control's last movement comes among some deeds, and what it went from and to.
data LastMovement { at: Size, from: Percent, to: Percent }

// Which deed draws the fire. Turning a control down saves water, so that's only named if nothing
// that was turned up still stands.
fn find_draught(start: Controls, deeds: [Deed]) -> Size? {
  claim if result is some(at) { at < deeds.size }

  var standing = List<LastMovement>()
  if last_movement(:blower, start, deeds) is some(blower) and blower.to > 0 {
    standing.push(blower)
  }

  if last_movement(:damper, start, deeds) is some(damper) { standing.push(damper) }

  turned_up = standing.filter(last => last.to > last.from)
  (turned_up.max_by(last => last.at) else standing.first())?.at
}

fn last_movement(control: Control, start: Controls, deeds: [Deed]) -> LastMovement? {
  at = try deeds.find_last_where(deed => moves(deed.action, control))
  LastMovement {
    at,
    from: setting_after(control, start, deeds[..at]),
    to: setting_after(control, start, deeds[..at + 1]),
  }
}

fn setting_after(control: Control, start: Controls, deeds: [Deed]) -> Percent {
  last = deeds.last_where(deed => moves(deed.action, control))
  if last?.action is some(:move(movement)) { movement.percent } else { start.at(control) }
}

// Whether a link about this cause could name such an action.
fn Cause.could_name(self, action: Action) -> Bool {
  match self {
    :late_coal | :uneven_coal | :too_much_coal => action is :shovel(_)
    else => @moves_control_at_fault(action)
  }
}

// Whether an action moves the control that's at fault in this cause, or the gradient if that is.
pub fn Cause.moves_control_at_fault(self, action: Action) -> Bool {
  match self {
    :late_coal | :uneven_coal | :too_much_coal => false
    :door_left_open => moves(action, :door)
    :damper_shut => moves(action, :damper)
    :water_under_load | :late_water | :unready_for_fall => moves(action, :injector)
    :long_cutoff => moves(action, :cutoff)
    :blowing_off => moves(action, :damper) or moves(action, :blower)
    :downhill => action is :gradient(_)
  }
}

fn moves(action: Action, control: Control) -> Bool {
  action is :move(movement) and movement.control == control
}

// A fire that was drawn hard at full pressure, and which movement is named for it.

import /firing { Run, Setup }
import /model/engine { Control }
import ../history { Deed }
import ./debriefs { lines_of, only_finding, only_link }
import ./runs { moved, play }

test "water that went through the safety valve is traced to the blower" {
  var run = Run.new(Setup { level_mm: 100, tank_g: 0 })
  run.advance(30)
  run.move(:blower, 100)
  run.advance(600)
  link = only_finding(run, :water).links[0]
  expect link.cause == :blowing_off and link.deed == moved(30, :blower, 100)
}

test "shutting the blower off isn't blamed for drawing the fire" {
  has_moved_damper = each(false, true)
  var run = Run.new(Setup { pressure_kpa: 1500, level_mm: 70, each_patch_g: 22_000 })
  if has_moved_damper { run.move(:damper, 90) }
  run.move(:blower, 30)
  run.advance(10)
  run.move(:blower, 0)
  run.advance(1500)
  deed = only_link(run, :blowing_off).deed
  expect deed == if has_moved_damper { moved(0, :damper, 90) } else { none }
}

// An engine that stands with a good fire, and the door on a crack.
fn standing(movements: List<Deed>, until: Int) -> Run {
  play([moved(0, :door, 15)] + movements, until, Setup { each_patch_g: 25_000 })
}

test "the blower is named for drawing the fire hard, and not the damper that was closed after it" {
  run = standing([moved(0, :blower, 100), moved(30, :damper, 50)], until: 900)
  expect lines_of(only_finding(run, :water))[0]
    == "From 1:04 to 14:58, the fire was drawn hard at full pressure (blower left at 100% from 0:00). Shutting the damper would have left 92 mm more."
}

test "the blower is named for drawing the fire hard, even if it was eased too" {
  run = standing(
    [moved(0, :blower, 100), moved(20, :blower, 90), moved(30, :damper, 50)],
    until: 1000,
  )
  expect lines_of(only_finding(run, :water))[0]
    == "From 1:06 to 16:33, the fire was drawn hard at full pressure (blower left at 90% from 0:20). Shutting the damper would have left 97 mm more."
}

test "the damper is named for drawing the fire hard if it was opened after the blower" {
  run = standing(
    [moved(0, :damper, 20), moved(10, :blower, 100), moved(30, :damper, 100)],
    until: 900,
  )
  expect lines_of(only_finding(run, :water))[0]
    == "From 1:23 to 14:59, the fire was drawn hard at full pressure (damper left at 100% from 0:30). Shutting the damper would have left 106 mm more."
}

type Quarters = Int where 0 <= it <= 4
data Nudge { pause_quarters: Quarters, is_blower: Bool, quarters: Quarters }
type Nudges = List<Nudge> where it.size <= 12

// A movement that changed something, and whether it turned its control up.
data Change { deed: Deed, control: Control, percent: Int, is_up: Bool }

test "a hard draught is put down to what turned it up, if any such movement stands" (
  nudges: Nudges,
) {
  var run = Run.new(Setup { level_mm: 70, each_patch_g: 25_000 }), changes = List<Change>()
  for nudge in nudges {
    run.advance(10 * nudge.pause_quarters)
    now = run.readings()
    control: Control = if nudge.is_blower { :blower } else { :damper }
    (was, percent) = (now.controls.at(control), 25 * nudge.quarters)
    run.move(control, percent)
    if percent != was {
      changes.push(Change {
        deed: moved(now.second, control, percent),
        control,
        percent,
        is_up: percent > was,
      })
    }
  }

  run.advance(1500)
  for link in run.debrief().flat_map(f => f.links).filter(link => link.cause == :blowing_off) {
    var standing = List<Change>()
    for change in changes.filter(change => change.deed.second <= link.from_second) {
      standing.retain(earlier => earlier.control != change.control)
      if change.control == :damper or change.percent > 0 { standing.push(change) }
    }

    // Closing the damper saves water, so it's never named while the blower is on.
    blower = standing.first_where(change => change.control == :blower)
    closing = standing.first_where(change => change.control == :damper and not change.is_up)
    if blower is not none { expect link.deed != closing?.deed }

    expect link.deed == (standing.last_where(change => change.is_up) else blower else closing)?.deed
  }
}

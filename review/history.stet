// All that was done in a run, from which any moment of it can be worked out again.

must only panic explicitly

import ../model/engine { Action, Engine }

// An action, and the second at which the trainer reported it.
pub data Deed { second: Size, action: Action }

// The deeds are in the order that they were done.
pub data History { start: Engine, deeds: List<Deed> }

// A place in a history: the engine as it was, and how many deeds had been done.
pub data Replay {
  engine: Engine,
  done: Size = 0,

  // When the door was last opened or fired through.
  door_used_at: Size = 0,

  // When the next shovelful would be due, for a crew that's building up the fire.
  coal_due_at: Int = 0,
}

// A door that's open no more than this lets in the air that smoke needs, and costs little heat.
pub const ajar = 25

// About as fast as a volunteer can shovel.
const grams_per_second = 500

pub fn History.replay(self) -> Replay { Replay { engine: @start } }

// Whether the first so many deeds were all done by a second.
pub spec fn History.is_done_by(self, count: Int, second: Int) -> Bool {
  count <= @deeds.size and every at in 0..count { @deeds[at].second <= second }
}

// Whether a replay has done no deed before its time.
pub spec fn Replay.has_kept_time(self, history: History) -> Bool {
  history.is_done_by(@done, @engine.second)
}

// Moves past the next deed and returns its action, if that's due now. The caller applies it.
pub fn Replay.next_action(edit self, history: History) -> Action? {
  deed = try history.deeds.get(@done)
  if deed.second > @engine.second { return none }
  @done += 1
  deed.action
}

pub fn Replay.apply(edit self, action: Action) {
  now = @engine.second
  if action is :shovel(shovelful) {
    @door_used_at = now
    @coal_due_at = now + shovelful.grams / grams_per_second
  }

  if @engine.controls.door <= ajar { @door_used_at = now }
  @engine.apply(action)
}

// Goes through one second as it really went.
pub fn Replay.step(edit self, history: History) {
  claim @engine.second == old @engine.second + 1
  claim if (old self).has_kept_time(history) { @has_kept_time(history) }

  while @next_action(history) is some(action) { @apply(action) }
  @engine.step()
}

// All that was done in a run, from which any moment of it can be worked out again.

must only panic explicitly

import ../model/engine { Action, Engine }

// An action, and the second at which the trainer reported it.
pub data Deed { second: Size, action: Action }

// The deeds are in the order that they were done.
pub data History { start: Engine, deeds: List<Deed> }

// A place in a history: the engine as it was, and how many deeds had been done.
pub data Replay { engine: Engine, done: Size = 0 }

pub fn History.replay(self) -> Replay { Replay { engine: @start } }

// Moves past the next deed and returns its action, if that's due now. The caller applies it.
pub fn Replay.next_action(edit self, history: History) -> Action? {
  deed = try history.deeds.get(@done)
  if deed.second > @engine.second { return none }
  @done += 1
  deed.action
}

// Goes through one second as it really went.
pub fn Replay.step(edit self, history: History) {
  while @next_action(history) is some(action) { @engine.apply(action) }
  @engine.step()
}

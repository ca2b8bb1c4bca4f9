// What the tests of several modules use to draw their inputs.

import random
import ./firing { Run }
import ./model/engine { Control }
import ./model/fire { PatchNumber }
import ./model/train { Weight }
import ./model/units { Gradient, Percent }

pub fn pick(edit rng: random.Rng, choices: [Int]) -> Int { choices[rng.below(choices.size)] }

pub type Step =
  | shovel(PatchNumber, u16)
  | move(Control, Percent)
  | tilt(Gradient)
  | couple(Weight)
  | wait(u8)

// Takes a step as a trainer would. It may be refused, as when the door is shut.
pub fn take_step(edit run: Run, step: Step) {
  match step {
    :shovel(patch, grams) => run.shovel(patch, grams) catch _ {}
    :move(control, percent) => run.move(control, percent)
    :tilt(gradient) => run.set_gradient(gradient)
    :couple(kg) => run.set_train_weight(kg)
    :wait(seconds) => run.advance(seconds)
  }
}

// The line ahead, and how its driver takes it.

must only panic explicitly

import ../model/engine { Controls, Engine, setting }
import ../model/units { Gradient, Percent }

// A part of the line, which lasts until the next begins.
pub data Section {
  // Where it begins, counted from the run's start.
  metre: Int,

  // From -100 to 100 in a thousand.
  gradient: Int,

  // How the driver sets each on it, from 0 to 100.
  regulator: Int,
  cutoff: Int,
  brake: Int,
}

pub spec fn Section.is_in_range(self) -> Bool {
  @metre >= 0
    and -100 <= @gradient <= 100
    and 0 <= @regulator <= 100
    and 0 <= @cutoff <= 100
    and 0 <= @brake <= 100
}

pub spec fn is_line(sections: [Section]) -> Bool {
  every at, section in sections {
    section.is_in_range() and every earlier in 0..at { sections[earlier].metre < section.metre }
  }
}

pub type Line { pub readonly sections: List<Section>, pub readonly followed_from: Int }
  claim is_line(@sections)

pub fn Line.new(sections: [Section], followed_from: Int) -> Line {
  proved require is_line(sections)

  Line { sections, followed_from }
}

// Whether the driver is following the line, and the train has reached one of its sections.
spec fn Line.has_reached(self, at: Int, engine: Engine) -> Bool {
  engine.second >= @followed_from
    and 0 <= at < @sections.size
    and 1000 * @sections[at].metre <= engine.train.distance_mm
}

// Does what the driver does as a second begins.
pub fn Line.drive(self, edit engine: Engine) {
  spec was = old engine

  // The last section that's been reached sets its four things, and nothing else is touched.
  claim every at, section in @sections {
    if @has_reached(at, was) and not @has_reached(at + 1, was) {
      engine.gradient == section.gradient
        and engine.controls == Controls {
          ..was.controls,
          regulator: section.regulator,
          cutoff: section.cutoff,
          brake: section.brake,
        }
    }
  }

  claim if not @has_reached(0, was) { identical(engine, was) }
  claim identical(engine.fire, was.fire) and identical(engine.boiler, was.boiler)
  claim identical(engine.train, was.train) and engine.second == was.second

  if engine.second < @followed_from { return }

  metre = engine.train.metres()
  reached = @sections[..@sections.partition_point(section => section.metre <= metre)]
  section = reached.last() else return
  engine.apply(:gradient(Gradient(section.gradient)))
  engine.apply(setting(:regulator, Percent(section.regulator)))
  engine.apply(setting(:cutoff, Percent(section.cutoff)))
  engine.apply(setting(:brake, Percent(section.brake)))
}

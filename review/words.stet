// Puts a finding into words that an instructor might use.

must only panic explicitly

import ../model/boiler { injector_kpa }
import ../model/engine { Action }
import ./causes { Cause, safe_level_mm }
import ./findings { Finding, Link }
import ./history { Deed }
import ./shortages { Shortage, Supply }

pub fn describe(finding: Finding) -> Text {
  shortage = finding.shortage
  var text = "{summary(shortage)}\n"
  for hindrance in hindrances(shortage) { text.add("  {hindrance}\n") }
  for link in finding.links { text.add("  {lesson(link)}\n") }
  if finding.links.is_empty() {
    text.add("  No one change beforehand was found to help much.\n")
  }

  text
}

fn summary(shortage: Shortage) -> Text {
  (first, worst) = (shortage.first, shortage.worst)
  when = "from {clock(first.second)} to {clock(shortage.last.second)}"
  lowest = "{quantity(shortage.supply, shortage.supply.amount(worst))} at {clock(worst.second)}"
  match shortage.supply {
    :steam => "Steam was short {when}, and fell to {lowest}."
    :water => "Water was low {when}, and fell to {lowest}. The glass was {first.gauge_percent}% full as the warning came."
  }
}

// What else the readings show, which no link would.
fn hindrances(shortage: Shortage) -> List<Str> {
  (first, worst) = (shortage.first, shortage.worst)
  var lines = List<Str>()
  match shortage.supply {
    :steam => {
      if worst.coal_g.bunker == 0 { lines.push("The bunker was empty.") }
    }
    :water => {
      if first.controls.gauge_cocks == 0 {
        lines.push("The gauge's cocks were shut, so it couldn't move.")
      }

      if worst.water_g.tank == 0 { lines.push("The tank was empty.") }
      if worst.pressure_kpa < injector_kpa {
        lines.push("There was too little steam to work the injector.")
      }

      if worst.true_level_mm < 0 { lines.push("Part of the firebox was bare.") }
      if shortage.last.is_plug_melted {
        lines.push("The fusible plug melted, and stopped the fire.")
      }
    }
  }

  lines
}

fn lesson(link: Link) -> Text {
  (from, to) = (clock(link.from_second), clock(link.to_second))
  when = if link.stretch_count > 1 {
    "In {link.stretch_count} stretches from {from} to {to}"
  } else if link.from_second == link.to_second {
    "At {from}"
  } else {
    "From {from} to {to}"
  }

  after = if link.deed is some(deed) { " ({deed_text(link.cause, deed)})" } else { "" }
  gain = quantity(link.cause.supply, link.gain)
  promise = "{remedy(link.cause)} would have left {gain} more."
  "{when}, {what_happened(link.cause)}{after}. {promise}{glass(link)}{provisos(link)}"
}

fn glass(link: Link) -> Text {
  percent = link.gauge_percent else return ""
  " The glass would have been {percent}% full at {clock(link.to_second + 1)}."
}

// What else the gain counts on, and what it would have cost.
fn provisos(link: Link) -> Text {
  var text = ""
  if link.needs_feed_when_low {
    text.add(
      " That allows for leaving the injector on whenever the level was {safe_level_mm} mm or less."
    )
  }

  if link.needs_more_feed {
    text.add(" That allows for more feed, to keep the level up.")
  }

  if link.more_feed_from is some(second) {
    text.add(" More feed would have been needed from {clock(second)}, to keep the level up.")
  }

  if link.needs_earlier_feed { text.add(" That allows for filling the boiler beforehand.") }
  if link.would_prime {
    text.add(
      " But the boiler would have been so full that it primed, and the engine would have lost pull."
    )
  }

  if link.plug_melts_at is some(second) {
    text.add(
      " But the water would have run short, and the fusible plug would have melted at {clock(second)}."
    )
  }

  text
}

table what_happened(cause: Cause) -> Str {
  :late_coal        => "the fire was thin and got too little coal"
  :uneven_coal      => "coal went on thick patches while a thin one drew cold air"
  :too_much_coal    => "coal went on a fire that was already choked"
  :door_left_open   => "the door stood open"
  :damper_shut      => "the damper starved the fire of air"
  :water_under_load => "the injector cooled a boiler that needed its heat"
  :long_cutoff      => "the driver used a long cutoff at speed"
  :late_water       => "the water was getting low and had too little feed"
  :blowing_off      => "the fire was drawn hard at full pressure"
  :downhill         => "the falling gradient sent the water off the firebox"
  :unready_for_fall => "the boiler held too little for the fall ahead"
}

table remedy(cause: Cause) -> Str {
  :late_coal        => "Building the fire sooner"
  :uneven_coal      => "Firing the thinnest patch"
  :too_much_coal    => "Letting it burn through"
  :door_left_open   => "Closing it to a crack"
  :damper_shut      => "Opening it"
  :water_under_load => "Feeding only while there was steam to spare"
  :long_cutoff      => "Shortening it"
  :late_water       => "Feeding sooner"
  :blowing_off      => "Shutting the damper"
  :downhill         => "Level track"
  :unready_for_fall => "Feeding for it"
}

fn deed_text(cause: Cause, deed: Deed) -> Text {
  // The movement may have turned the feed up, or the draught down. The mistake was to leave it
  // there.
  if cause is :late_water | :unready_for_fall | :blowing_off and deed.action is :move(movement) {
    return "{movement.control.name} left at {movement.percent}% from {clock(deed.second)}"
  }

  "{action_text(deed.action)} at {clock(deed.second)}"
}

fn action_text(action: Action) -> Text {
  match action {
    :shovel(shovelful) => "{shovelful.grams.with_commas()} g on patch {shovelful.patch}"
    :move(movement) => "{movement.control.name} to {movement.percent}%"
    :gradient(gradient) => "gradient to {gradient} in 1,000"
    :train_kg(weight) => "train to {weight.with_commas()} kg"
  }
}

fn quantity(supply: Supply, amount: Int) -> Text {
  match supply {
    :steam => "{amount.with_commas()} kPa"
    :water => "{amount} mm"
  }
}

fn clock(second: Int) -> Text { "{second / 60}:{(second % 60).zero_pad(2)}" }

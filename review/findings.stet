// What a debrief gives the trainer. The C header has these fields in this order, and these
// comments.

must only panic explicitly

import ../model/units { Percent }
import ./blame
import ./causes { Cause }
import ./history { Deed, History }
import ./shortages { Shortage }

pub data Link {
  cause: Cause,

  // From the first lapse that's blamed to the last second of the last stretch. The first may be
  // partway through a stretch, if the control that's at fault, or the gradient, moved again there.
  from_second: Size,
  to_second: Size,

  // The action that stood at the first lapse, or the last shovelful before a fire was left thin.
  // It's absent if things had been that way since the run began.
  deed: Deed?,

  // How much more there would have been at the worst moment, in kPa of steam or mm of water, had
  // the cause been put right between those times and at no other.
  gain: Int,

  // How many separate stretches there were between those times. One may have short breaks in it.
  stretch_count: Size,

  // Whether the remedy boils away so much more water that the gain allows for more feed. That's the
  // injector full on, whenever the level is over 20 mm below what it really was, or below it at all
  // with the low-water warning on.
  needs_more_feed: Bool,

  // Whether the injector's remedy includes filling the boiler to 200 mm whenever there's 95% of the
  // set pressure, from a quarter of an hour before the shortage until the link ends.
  needs_earlier_feed: Bool,

  // Whether the remedy would have made the boiler prime by the worst moment, when it really didn't.
  // A train that has lost pull takes less steam, so some of the gain may come of that.
  would_prime: Bool,

  // When the remedy would have melted the fusible plug for want of water, if it was really whole
  // then. The mistake is still a mistake, but putting it right alone isn't safe. The plug is only
  // checked until five minutes after the shortage's last second, or until the debrief if that's
  // sooner. So even if this is absent, a later fall can melt it.
  plug_melts_at: Size?,

  // How full the glass would have looked as `to_second` ended, had the crew fed for a fall. Only
  // that cause has it.
  gauge_percent: Percent?,

  // Whether the injector's remedy ever leaves it on without steam to spare, because the true level
  // is 100 mm or less. A crew that shuts it off then too can melt the plug.
  needs_feed_when_low: Bool,

  // The first second of such feed as `needs_more_feed` tells of, if it's only needed once the worst
  // moment has come. The gain doesn't count on it then, but the plug's safety does.
  more_feed_from: Size?,
}

pub spec fn Link.is_fair(self, shortage: Shortage, history: History) -> Bool {
  @cause.supply == shortage.supply
    and (@cause is not :downhill | :unready_for_fall or shortage.worst.gradient < 0)
    and (@gauge_percent is not none) == (@cause == :unready_for_fall)
    and @gain >= blame.clear_gain(shortage.supply)
    and @from_second <= @to_second < shortage.worst.second
    and match @deed {
      some(deed) => history.deeds.has(deed) and deed.second <= @from_second
      none => true
    }
}

// The links are in order of their gain, greatest first. There may be none.
pub data Finding { shortage: Shortage, links: List<Link> }

pub spec fn Finding.has_greatest_first(self) -> Bool {
  every at in 1..@links.size { @links[at - 1].gain >= @links[at].gain }
}

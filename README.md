# Firing for the Hill

This library helps a volunteer on a heritage railway learn to shovel coal and add water minutes before the engine needs them. It simulates a steam locomotive's fire, boiler and cylinders for a trainer, which is a program in C that draws the cab.

The trainer reports the gradient, the train's weight and all that the crew does, and the library returns pressure, smoke, speed and the water gauge. Beforehand, it can *look ahead*, and say how long the fireman can leave things. Afterward, it gives a *debrief*, which links each shortage of steam or water to the earlier actions that led to it.

## Make a run and debrief it

Save this as example.c, in the project's top folder. It puts on one shovelful, leaves the door open, and climbs for five minutes.

```c
#include <stdio.h>
#include <stdlib.h>
#include "firing.h"

static void check(firing_NothingOrRefusal result) {
  if (result.kind == firing_NothingOrRefusal_ok) return;
  firing_Str why = firing_describe_refusal(result.failed);
  fprintf(stderr, "%.*s\n", (int)why.size, why.data);
  exit(1);
}

int main(void) {
  firing_Setup setup = firing_usual_setup();
  firing_RunOrRefusal made = firing_Run_new(&setup);
  if (made.kind != firing_RunOrRefusal_ok) return 1;
  firing_Run *run = &made.ok;

  check(firing_Run_move(run, firing_Control_door, 100));
  check(firing_Run_shovel(run, 4, 5000));  // 5 kg on patch 4. The door is left open.
  check(firing_Run_set_gradient(run, 10));  // 1 in 100 uphill.
  check(firing_Run_move(run, firing_Control_cutoff, 35));
  check(firing_Run_move(run, firing_Control_regulator, 60));
  check(firing_Run_advance(run, 300));

  firing_Readings now = firing_Run_readings(run);
  printf("%d kPa, and the glass is %d%% full\n", (int)now.pressure_kpa, (int)now.gauge_percent);

  firing_FindingList findings = firing_Run_debrief(run);
  for (size_t i = 0; i < findings.size; i++) {
    firing_Text text = firing_describe_finding(&findings.data[i]);
    fwrite(text.data, 1, text.size, stdout);
    firing_drop_Text(&text);
  }
  firing_drop_FindingList(&findings);
  firing_drop_Run(run);
}
```

Build the library, and then compile and run the example. The first command takes about a minute, since it also proves and tests the library.

    stet release firing.stet --lib c -o out
    cc -O2 -iquote out example.c out/firing_rt.c out/libfiring.a -pthread -o out/example
    out/example

It prints this:

```text
1096 kPa, and the glass is 59% full
Steam was short from 2:10 to 5:00, and fell to 1,096 kPa at 5:00.
  From 0:10 to 4:59, the fire was thin and got too little coal (5,000 g on patch 4 at 0:00). Building the fire sooner would have left 212 kPa more.
  From 0:10 to 4:59, the door stood open (door to 100% at 0:00). Closing it to a crack would have left 156 kPa more.
```

The shortage and its indented lines are one *finding*, and each of those lines here is a *link*. A link names a mistake and its times, a remedy, and the *gain*, which is how much more the remedy would have left at the shortage's worst moment.

## Run the demo

With the library built as above, run these:

    cc -O2 -iquote out hosts/c/demo.c out/firing_rt.c out/libfiring.a -pthread -o out/demo
    out/demo

The demo takes one train over one hill twice. The fireman who prepares early climbs at 37 km/h. The one who waits for the gauges drops to 20, and is told why:

    Steam was short from 9:37 to 11:48, and fell to 1,292 kPa at 10:44.
      From 0:00 to 8:55, the fire was thin and got too little coal. Building the fire sooner would have left 256 kPa more. That allows for more feed, to keep the level up.

Then it asks each minute, on the way to another hill, how long the fire can be left:

    4:00  Left alone, steam runs short in 4 minutes, at 3,725 m. Start within 33 seconds.
    5:00  Left alone, steam runs short in 3 minutes, at 3,725 m. Even starting now, water runs short in 7 minutes, at 6,013 m.

## Write a trainer

The header, out/firing.h, describes every call and field.

### Running the engine

- Time moves in whole seconds, and the same calls always give the same results. Sending an unchanged control in every frame is harmless.
- The grate is four rows of three patches. Patches 0 to 2 are by the door, from left to right.
- Fresh coal takes two or three minutes to catch. A thin patch draws cold air and robs the others. A door on a crack clears smoke, and one that's wide open costs heat.
- A number that's out of range is refused. A `firing_Control` or another enum that isn't one of its constants stops the process.
- Use a run from one thread at a time.

### The debrief

- A shortage is low water, or less than 85% of the set pressure with the regulator open. That's judged as each second ends, so if a new gradient brings the warning, advance a second before the debrief.
- The debrief runs the quarter of an hour before each shortage again, with one thing put right at a time, and names what would have helped. Call it at a stop, and not in every frame.
- A link's gain comes from just its own times. A mistake may come and go, and `stretch_count` says how many stretches of it those times touch. A link may begin partway through one, where the control at fault or the gradient moved again, and then names that setting.
- The findings are plain structs. A trainer that has its own words should also tell what a remedy needs (`needs_feed_when_low`, `needs_more_feed`, `more_feed_from`, `needs_earlier_feed`) and what it would cost (`would_prime`, `plug_melts_at`). A link about too little water for a fall (`unready_for_fall`) also has the remedy's glass, in `gauge_percent`.

### Looking ahead

- `firing_Run_look_ahead` takes a line of sections, and the second from which the driver follows it. It says that the next 15 minutes are `clear`, or else what runs short if the fire is left alone. It then gives either the second by which a good fireman has to start (`in_time`), or what runs short even if he starts now (`too_late`). NOTES.md says what he does.
- The run doesn't keep the line, so the trainer still sets the gradient and drives.
- An outlook's seconds are exact, and on the run's clock. `firing_describe_outlook` puts it into words, and tells each time from the second of asking, which `in_time` and `too_late` hold as `asked_at`. So the words are the same whenever they're asked for.
- In those words, a time under a minute is exact. From a minute up, a shortage is told to the nearest minute, and a half goes up, but the time to start within is rounded down to whole minutes. A trainer that has its own words should round that down too, since a start even a second after `start_by` runs short.

## What's proved

A release's out/firing.h lists the claims on each call as proved. A plain `stet build` proves nothing, so its header lists them all as not proved.

- **Coal.** What's in the bunker, on the grate, burnt and gone as smoke always adds up to what the run began with, to the gram. A shovelful moves just its weight from the bunker to its patch. Waiting takes none from the bunker, and brings none back from what's burnt or smoke.
- **Water.** What's in the tank and the boiler, and what has left by the cylinders, the blower, the safety valve and a melted plug, always adds up to what the run began with, to the gram. None comes back, and none passes an injector, a regulator, a blower or a safety valve that's shut, or a plug that's whole.
- **The safety valve.** Whenever the pressure that's read is above the setting, the valve is open, and steam leaves by it in the next second. That pressure is never more than 50 kPa above the setting.
- **The warning.** `true_level_mm` is the least depth over the firebox on the present gradient, rounded down, and the warning is on exactly when it's under 50. The gauge has no part in that.
- **The plug** only melts in `advance`, in a second that begins and ends with the warning on. It outlasts any wait of up to 20 seconds that begins with the warning off. A longer wait can melt it and end with the warning off, so read `is_plug_melted` too.
- **The calls.** A run begins with its setup's numbers. A movement, a gradient or a weight sets just what it names. A wait moves the clock by its seconds, leaves those settings alone, and gives the same engine as that many waits of one second.
- **Refusals.** A setup, a shovelful, a movement, a gradient, a weight or a wait is refused exactly when it's out of range, or for a shovelful when the door is shut or the coal isn't there. A refusal changes nothing.
- **Looking ahead** is refused exactly when the plug has melted, or the line or its second is out of range or order. Otherwise its answer is what comes of running the engine on for 15 minutes, with the driver and the good fireman doing just what NOTES.md says. If he starts at any second from now to `start_by`, nothing runs short in those 15 minutes. If he starts in the next second, something does. Nothing is promised after them, so a start in time may still run short later on the same hill. That a crew gets the same by the library's calls is only tested. Looking ahead can't change the run, since the compiler only lets it read.
- **The look ahead's times.** `asked_at` is the run's second at the call. Counted from there, each time is rounded as the section "Looking ahead" says, and the time to start within never goes past `start_by`. Putting those numbers into words is only tested.
- **Links.** Each shortage that's found has a finding, whose links come greatest gain first. A link about steam has a cause of short steam, and one about water has a cause of low water. Its times are before the worst moment, and any action that it names is in the run's record, no later than the link begins. The gain that it states is at least 25 kPa or 10 mm. The falling gradient and feeding for a fall are only named if the worst moment is on a fall, and just the link about that feed gives a reading of the glass. That no earlier fall is blamed is only tested. It isn't proved that the right links are found, or any at all, or that a crew would get their gains.
- **The search for a link's times.** It replays the run with a mistake put right between different times, and chooses one span. It never chooses one for which the injector is excused, as when its water was needed (NOTES.md has the excuses). The gain that it gives is the replay's for just that span. The replays, the excuses, the times that it has to choose from, and copying its choice into the link are only tested. Within the limit on movements that "How long the calls take" gives, these are proved too:
  - Ending earlier would gain less. So would beginning later, unless the injector would then be excused.
  - Beginning earlier would add under 10 kPa or 4 mm.
  - A span is chosen if one that begins with the mistake's first stretch, or ends with its last, gains enough to be named. The exception is when the injector is excused for some span that gains enough. Harm that lies between stretches that did more good can be missed.
- No sum overflows and no index is out of range.

These are about calls that return. That `look_ahead`, `shortages` and `debrief` finish, and how soon, is only tested.

## What's checked as it runs

- The clock and the distance are checked for overflow, and last 900,000 years.
- An enum from C has to be one of its constants, and a finding or an outlook that's given to be described has to have its numbers in range.

## What's only tested

- **The engine's figures** are only tested: how fast coal burns, how much steam and water flow, the pressure that heat gives, smoke, speed, the gauge, when the safety valve shuts again, and when a bare plug melts. The tests show that the model behaves sensibly, and not that it matches a real engine.
- **The words** of a finding or an outlook are only tested, and so is which reason a refusal gives.
- **The look ahead** is tried on drawn engines and lines. A crew who drive the line and fire by the library's calls have to find what it told them, even if they take all the time that its words give them. It has to answer within half a second, even with 10,000 sections after a day's run.
- **The record, its replays and the shortages** are tried on drawn runs, where they have to match the readings of each second.
- **The rest of a link** is only tested. That's finding the stretches and the movements in them, which action it names, what a replay gains, what it says of the feed, the glass, priming and the plug, and excusing the injector. On drawn trips and engines, a second crew applies a link's remedy, and has to get exactly its gain. So does a crew that knows only the link's words and NOTES.md, and it has to be warned just when it would melt a plug that really held, by five minutes after the shortage.
- **Long debriefs** are tested for the choice of a link's start beyond the limit on movements, and an hour's shortage has to be debriefed within a second.
- **The lesson itself** is tried by lesson.tests, which draws hills from 1 in 100 to 1 in 30, trains from 18 to 712 tonnes, and thin and thick fires. A fireman who begins three to six minutes ahead, with no more coal or water, has to reach the summit sooner than one who waits, wherever that one runs short of steam and takes over four minutes. NOTES.md says where the lesson doesn't hold.

## Limits of the advice

NOTES.md gives each cause's lapse and remedy, exactly enough for a crew to follow. A volunteer and his instructor should also know these:

- A remedy's plug, and its need for more feed, are only checked until five minutes after the shortage, or until the debrief if that's sooner. A later fall can melt the plug with no warning, even for a crew who feed as the link says.
- A link may name a movement that went the right way, but not far enough. If the door goes from 100% to 60% and is still too wide, the link may name "door to 60%".
- A link warns of a plug that would have melted, but not of a firebox that would have been bare with the plug still whole.
- Links only go up to the worst moment. If the plug melts later in that shortage, with the level no lower, what melted it isn't explained.
- Each shovelful excuses an open door for ten seconds. So a door that's never shut isn't blamed if the volunteer shovels that often.
- Each call of `firing_Run_shovel` is one shovelful, and only the last one's weight says when the next is due. The same coal in two calls can be blamed as too little, where in one it isn't.
- An injector that's on is said to cool the boiler even while it passes no water, as with an empty tank.
- The look ahead's promise ends with its 15 minutes, and its line doesn't say so. A crew who take all the time that it gives may run short later on the same hill, so ask again as the hill nears.
- The look ahead tells only of the first shortage. If that's steam, it says nothing of low water or a melted plug that would follow.
- "Start within" is rounded down, so it may give up to 59 seconds less than there is.

## How long the calls take

- A look ahead tries each start in turn, which takes up to about 0.13 seconds, so don't ask in every frame.
- With a control that moves every second, the debrief of a brief shortage takes about 0.05 seconds, and that of an hour's shortage up to about 0.6.
- Several mistakes that keep coming back take longer, if levers flicker too: 1.3 seconds for an hour's shortage with just the injector flickering, and 2.4 with more levers. Every movement is replayed, so with seven levers that flicker in each of sixty frames a second, an hour takes about 6 seconds, and eight hours up to a minute. Steady such levers before reporting them.
- A debrief's time grows with the square of the stretches before one shortage. With several mistakes that each come back every minute or two, one that lasts an hour takes about 0.3 seconds, and one that lasts eight hours about 12.

To keep to those times, there's a limit on the movements within stretches that are tried as a link's start. For each cause and shortage, it's 400,000 divided by the seconds that are replayed, which run from a quarter of an hour before the shortage (or from 0:00) to its worst moment. That's 400 movements for 1,000 seconds, and 89 for a shortage of an hour. With more than that, about that many are tried, evenly spread, and the start of every stretch. The link's end is then settled, and its start is moved by smaller and smaller steps. Its gain is still exact, but it may begin earlier or later than it should, and a cause that's barely worth naming may be missed.

## Find your way in the code

firing.stet has the calls, model/ has the engine, and ahead/ has the look ahead. The debrief is in review/, where links.stet is the place to start, and causes.stet has each cause's lapse and correction. review/cases/ tests each cause on chosen runs, and review/drawn/ checks links against a second crew on drawn trips. hosts/c/ has the demo and the C tests, which test/hosts.sh builds and runs, along with the example above.

To check a change, run `stet prove --thorough`, and then `stet test --thorough --scripts`.

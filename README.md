# Firing for the Hill

A library that simulates a steam locomotive's fire, boiler and cylinders, for a trainer written in C. The trainer reports the gradient, the train's weight and all that the crew does. The library returns pressure, smoke, speed and the water gauge, and afterward says which earlier actions led to each shortage.

## Run the demo

    stet release firing.stet --lib c -o out
    cc -O2 -iquote out hosts/c/demo.c out/firing_rt.c out/libfiring.a -pthread -o out/demo
    out/demo

It takes one train over one hill twice. The fireman who looks ahead climbs at 37 km/h. The one who waits for the gauges drops to 20, and is told why:

    Steam was short from 9:37 to 11:48, and fell to 1,292 kPa at 10:44.
      From 0:00 to 8:55, the fire was thin and got too little coal. Building the fire sooner would have left 256 kPa more. That allows for more feed, to keep the level up.

## Call it

Compile this as the demo is compiled. out/firing.h describes every call and field.

```c
#include <stdio.h>
#include <stdlib.h>
#include "firing.h"

static void check(firing_NothingOrRefusal result) {
  if (result.kind == firing_NothingOrRefusal_ok) return;
  firing_Str why = firing_describe_refusal(result.failed);
  fprintf(stderr, "%.*s\n", (int)why.size, why.data);
  exit(1);
}

int main(void) {
  firing_Setup setup = firing_usual_setup();
  firing_RunOrRefusal made = firing_Run_new(&setup);
  if (made.kind != firing_RunOrRefusal_ok) return 1;
  firing_Run *run = &made.ok;

  check(firing_Run_move(run, firing_Control_door, 100));
  check(firing_Run_shovel(run, 4, 5000));  // 5 kg on patch 4. The door is left open.
  check(firing_Run_set_gradient(run, 10));  // 1 in 100 uphill.
  check(firing_Run_move(run, firing_Control_cutoff, 35));
  check(firing_Run_move(run, firing_Control_regulator, 60));
  check(firing_Run_advance(run, 300));

  firing_Readings now = firing_Run_readings(run);
  printf("%d kPa, and the glass is %d%% full\n", (int)now.pressure_kpa, (int)now.gauge_percent);

  firing_FindingList findings = firing_Run_debrief(run);
  for (size_t i = 0; i < findings.size; i++) {
    firing_Text text = firing_describe_finding(&findings.data[i]);
    fwrite(text.data, 1, text.size, stdout);
    firing_drop_Text(&text);
  }
  firing_drop_FindingList(&findings);
  firing_drop_Run(run);
}
```

- Time moves in whole seconds, and the same calls always give the same results. Sending an unchanged control in every frame is harmless.
- The grate is four rows of three patches. Patches 0 to 2 are by the door, from left to right.
- Fresh coal takes two or three minutes to catch. A thin patch draws cold air and robs the others. A door on a crack clears smoke, and one that's wide open costs heat.
- The debrief runs the quarter of an hour before each shortage again, with one thing put right at a time, and names what would have helped. A link's gain comes from just the stretches within its own times, and `stretch_count` says how many those are. If that remedy would need more water too, `needs_more_feed` is set. The findings are plain structs, for a trainer that has its own words.
- A debrief's time grows with the square of the stretches before one shortage. One that lasts an hour, with a lapse in every minute, takes about 50 ms, and one that lasts a day about 25 seconds.
- A number that's out of range is refused. A `firing_Control` or another enum that isn't one of its constants stops the process. Use a run from one thread at a time.

## What's proved

- The coal in the bunker, on the grate, burnt and gone as smoke always adds up to what the run began with, to the gram. A shovelful moves just its weight from the bunker to its patch.
- The water in the tank and the boiler, and what has left by the cylinders, the blower, the safety valve and a melted plug, always adds up to what the run began with, to the gram.
- Whenever the pressure that's read is above the setting, the safety valve is open, and steam leaves by it in the next second. That pressure is never more than 50 kPa above the setting.
- The low-water warning is on exactly when some part of the firebox has less than 50 mm over it on the present gradient. The gauge has no part in that, and the plug never melts while it's off.
- A shovelful, a movement, a gradient, a weight or a wait is refused exactly when it's out of range, or for a shovelful when the door is shut or the coal isn't there. A refusal changes nothing.
- No sum overflows and no index is out of range. The clock and the distance are checked as they run, and last 900,000 years.

## What's only tested

How fast coal burns, the pressure that heat gives, smoke, speed, the gauge, the refusal of a bad setup, and the debrief. Its links are tested on drawn trips against a second crew, who put right just what a link names and have to get exactly its gain. Also only tested is the lesson itself, that the same coal and water do more good minutes early. The tests show that the model behaves sensibly, and not that it matches a real engine.

firing.stet has the calls, model/ the engine, and review/ the debrief. hosts/c/ has the demo and the C tests, which test/hosts.sh builds and runs.

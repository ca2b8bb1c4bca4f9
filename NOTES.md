# Notes

## Open questions
- SPEC.md names no locomotive. This one is a two-cylinder engine of 70 tonnes, with a grate of 2.4 square metres. Its figures are plausible, but weren't measured on a real engine, so an instructor should judge how it feels.
- SPEC.md doesn't say which way the engine faces. It runs chimney first, so a climb sends the water back over the firebox. Running bunker first isn't simulated.
- SPEC.md doesn't say what a shortage is. Here it's low water, or less than 85% of the set pressure with the regulator open.

## Rules that must always hold
1. Every gram of coal is in the bunker, on the grate, burnt or gone as smoke.
2. Every gram of water is in the tank or the boiler, or is counted where it left, the safety valve included.
3. The safety valve is open, and lets steam out, whenever the pressure is above its setting. So the pressure never runs away.
4. The low-water warning goes by the true level over the firebox on the present gradient, whatever the gauge shows. The firebox is never bare without it.
5. A shortage is only blamed on something that really happened earlier, and that made it worse.
6. Coal and water put in minutes ahead get the train up a hill better than waiting until they're needed.
7. A number that is out of range is refused, and changes nothing.

## Other rules
- A run begins with the regulator, brake, blower, injector and door shut or off, the damper and the gauge's cocks open, and the cutoff at 75%.
- The safety valve shuts again 30 kPa below its setting.
- The injector gives up to 3 kg a second. It needs 300 kPa, and stops when the boiler is full.
- The gauge reads high on a climb and while steam is drawn. Shutting its cocks freezes it.
- Above 250 mm on level track, the boiler primes and the cylinders lose half their pull.
- The fusible plug melts after 20 seconds with part of the firebox bare. The fire then stops for good, the steam leaks away, and no later shortage is reported.
- A train that stalls is held, and never rolls back. Its wheels never slip.
- A supply that runs short again within a minute is the same shortage.
- A cause is named only if putting it right gives 25 kPa or 10 mm more at the shortage's worst moment. Each gain is for that cause alone, so gains don't add up.
- In those replays, the driver and the gradients keep their real times, even if the train would have been further on. Where steam is in question, the feed keeps the level near the real run's.
- The injector isn't blamed for a steam shortage if feeding differently would have brought low water, up to five minutes after the shortage.

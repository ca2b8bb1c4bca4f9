# Notes

## Open questions
- SPEC.md names no locomotive. This one is a two-cylinder engine of 70 tonnes, with a grate of 2.4 square metres. Its figures are plausible, but weren't measured on a real engine, so an instructor should judge how it feels.
- SPEC.md doesn't say which way the engine faces. It runs chimney first, so a climb sends the water back over the firebox. Running bunker first isn't simulated.
- SPEC.md doesn't say what a shortage is. Here it's low water, or less than 85% of the set pressure with the regulator open.

## Rules that must always hold
1. Every gram of coal is in the bunker, on the grate, burnt or gone as smoke.
2. Every gram of water is in the tank or the boiler, or is counted where it left, the safety valve included.
3. The safety valve is open, and lets steam out, whenever the pressure is above its setting. So the pressure never runs away.
4. The low-water warning goes by the true level over the firebox on the present gradient, whatever the gauge shows. The firebox is never bare without it.
5. A shortage is only blamed on something that really happened earlier, and that made it worse.
6. Coal and water put in minutes ahead get the train up a hill better than waiting until they're needed.
7. A number that is out of range is refused, and changes nothing.

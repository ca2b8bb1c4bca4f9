# Reviews

## 2027-01-09, at 2fac04b

Two bugs, both in what the debrief teaches. Each case has the usual setup, except as it says.

### What was tried
All of it was from C, against a release build.
- 10,000 drawn look aheads, each against a crew who made the trip. Every second, metre and word matched, allowing for the open question in NOTES.md. The slowest took 0.09 seconds, and a line of a million sections took 0.11.
- 2,950 drawn trips of up to eight hours. The shortages matched each second's readings. On those of up to two hours, a second crew who copied the code's remedies got exactly the gain of all 13,757 links.
- Doing what a link's words say, in place of what the code does, and reading links for whether they're true. Both bugs came of that.
- The least and greatest 64-bit numbers in a setup and in the crew's calls, an empty line with a null pointer, README's example, and the demo under valgrind. Nothing was wrong.

### Bug 1: doing what the injector's link says melts the plug
**Input.** At 0:00 the door goes to 15%, the cutoff to 35%, the regulator and the injector to 100%, and the gradient to 10. At 0:00 and every ten seconds after, 5,000 g goes on the next patch in turn, from patch 0. Debrief at 15:00. The level was never under 160 mm.

**What it did.** There's one link. It has no proviso, and no `plug_melts_at`:

    Steam was short from 0:50 to 15:00, and fell to 829 kPa at 14:59.
      From 0:21 to 14:58, the injector cooled a boiler that needed its heat (injector to 100% at 0:00). Feeding only while there was steam to spare would have left 108 kPa more.

A second crew does just that. From 0:21 to 14:58 they shut the injector in each second that begins under 90% of the set pressure. The warning comes at 6:21, **the plug melts at 8:34**, and at 14:59 they have 259 kPa, which is 570 less and not 108 more. It melts too if "steam to spare" is taken as 80%, 85% or 95%.

The 108 kPa goes to a crew who also feed whenever the true level is 100 mm or less, steam or no steam. Here that's 524 of the link's 878 seconds. Neither the link's words, its fields, the header, README.md nor NOTES.md tells of that feed.

**The right answer** is a link that can be followed as it's told, or none. Rule 8 says that a crew that puts right just what a link names gets its gain. NOTES.md also says that the injector isn't blamed if feeding differently would have left the water low, and lower than it really was.

**How often.** On a grid of steady climbs with the injector left on, following the words melted the plug for 34 of 100 such links. On drawn trips it missed the gain for 224 of 1,800, and melted the plug for 4.

### Bug 2: low water on a climb is put down to a fall that ended minutes before
**Input.** The engine has 170 mm of water and 25,000 g on each patch. At 0:00 the door goes to 15%, the cutoff to 35% and the regulator to 40%. At 1:00 the gradient goes to -15, the regulator to 0 and the brake to 8%. At 4:00 the gradient goes to 10, the brake to 0 and the regulator to 70%. Debrief at 11:00.

**What it did.** Water is low from 9:35 to 11:00, all of it on the climb. After a sound link about the feed comes:

      From 1:00 to 3:59, the falling gradient sent the water off the firebox (gradient to -15 in 1,000 at 1:00). Level track would have left 21 mm more.

**The right answer** doesn't say that the tilt led to this shortage, since it had no part in it (see rule 5). The level on the fall was never under 116 mm, and the water came back at 4:00. Run again with level track for those three minutes, the boiler holds the very same 6,095,742 g at 4:00. That run does end 21 mm higher, but only because the driver's brake stops the train on the level, so that it covers 7,261 m and not 10,967. The volunteer is told the wrong reason for his low water.

**How often.** On drawn trips, 41 of 745 links about a falling gradient were for low water whose worst moment wasn't on a fall.

### For the owner to decide
1. **Should a door that's never shut be blamed, if the volunteer shovels often?** Take 200 mm of water, 22,000 g on each patch, the regulator at 100%, the cutoff at 35%, a gradient of 15, and the injector at 70% whenever the level is under 100 mm. The door stays at 100% for ten minutes, with 2,500 g on the thinnest patch every eight seconds. Steam falls to 1,068 kPa, and the debrief says "No one change beforehand was found to help much." Closing the door to 25% between shovelfuls leaves 124 kPa more. Each shovelful excuses the door for ten seconds, which NOTES.md doesn't say.
2. **Should "Start within" look past the 15 minutes?** At 0:00, ask about the ticket's hill, followed from 9:40: "Left alone, steam runs short in 15 minutes, at 3,370 m. Start within 12 minutes." Asked again at 12:00, it says "Even starting now, water runs short in 7 minutes", and a crew who start then do run short, at 19:29. A start at 11:00 gets them over. That's within rule 9, but the line doesn't say that its promise ends at 15:00.
3. **Should a link say so if its remedy bares the firebox, but hasn't yet melted the plug?** Take 22,000 g on each patch, 100,000 g in the tank, the door at 15%, the cutoff at 35%, the regulator at 100%, the damper at 20%, the injector at 30% and a gradient of 15. At 10:00 the level is 86 mm, and the damper's link says just "Opening it would have left 258 kPa more." With it open, the level is -5 mm by then, and the tank is empty.
4. **Is a slower debrief all right for levers that flicker in every frame?** README's times are for a control that moves once a second. With seven controls that flicker by 1%, an hour's run took 1 second to debrief at one frame a second, and 5.5 at sixty. Eight hours at sixty took 23.
5. **"Start within" is rounded down**, where the ticket says to the nearest minute. That's the open question in NOTES.md. Its reason holds: on the ticket's hill a start at 4:33 runs short of nothing, and one at 5:00 runs short of water at 11:51.

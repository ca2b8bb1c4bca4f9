# Reviews

## 2027-01-09, at 2fac04b

Two bugs, both in what the debrief teaches. Each case has the usual setup, except as it says.

### What was tried
All of it was from C, against a release build.
- 10,000 drawn look aheads, each against a crew who made the trip. Every second, metre and word matched, allowing for the open question in NOTES.md. The slowest took 0.09 seconds, and a line of a million sections took 0.11.
- 2,950 drawn trips of up to eight hours. The shortages matched each second's readings. On those of up to two hours, a second crew who copied the code's remedies got exactly the gain of all 13,757 links.
- Doing what a link's words say, in place of what the code does, and reading links for whether they're true. Both bugs came of that.
- The least and greatest 64-bit numbers in a setup and in the crew's calls, an empty line with a null pointer, README's example, and the demo under valgrind. Nothing was wrong.

### Bug 1: doing what the injector's link says melts the plug
**Input.** At 0:00 the door goes to 15%, the cutoff to 35%, the regulator and the injector to 100%, and the gradient to 10. At 0:00 and every ten seconds after, 5,000 g goes on the next patch in turn, from patch 0. Debrief at 15:00. The level was never under 160 mm.

**What it did.** There's one link. It has no proviso, and no `plug_melts_at`:

    Steam was short from 0:50 to 15:00, and fell to 829 kPa at 14:59.
      From 0:21 to 14:58, the injector cooled a boiler that needed its heat (injector to 100% at 0:00). Feeding only while there was steam to spare would have left 108 kPa more.

A second crew does just that. From 0:21 to 14:58 they shut the injector in each second that begins under 90% of the set pressure. The warning comes at 6:21, **the plug melts at 8:34**, and at 14:59 they have 259 kPa, which is 570 less and not 108 more. It melts too if "steam to spare" is taken as 80%, 85% or 95%.

The 108 kPa goes to a crew who also feed whenever the true level is 100 mm or less, steam or no steam. Here that's 524 of the link's 878 seconds. Neither the link's words, its fields, the header, README.md nor NOTES.md tells of that feed.

**The right answer** is a link that can be followed as it's told, or none. Rule 8 says that a crew that puts right just what a link names gets its gain. NOTES.md also says that the injector isn't blamed if feeding differently would have left the water low, and lower than it really was.

**How often.** On a grid of steady climbs with the injector left on, following the words melted the plug for 34 of 100 such links. On drawn trips it missed the gain for 224 of 1,800, and melted the plug for 4.

### Bug 2: low water on a climb is put down to a fall that ended minutes before
**Input.** The engine has 170 mm of water and 25,000 g on each patch. At 0:00 the door goes to 15%, the cutoff to 35% and the regulator to 40%. At 1:00 the gradient goes to -15, the regulator to 0 and the brake to 8%. At 4:00 the gradient goes to 10, the brake to 0 and the regulator to 70%. Debrief at 11:00.

**What it did.** Water is low from 9:35 to 11:00, all of it on the climb. After a sound link about the feed comes:

      From 1:00 to 3:59, the falling gradient sent the water off the firebox (gradient to -15 in 1,000 at 1:00). Level track would have left 21 mm more.

**The right answer** doesn't say that the tilt led to this shortage, since it had no part in it (see rule 5). The level on the fall was never under 116 mm, and the water came back at 4:00. Run again with level track for those three minutes, the boiler holds the very same 6,095,742 g at 4:00. That run does end 21 mm higher, but only because the driver's brake stops the train on the level, so that it covers 7,261 m and not 10,967. The volunteer is told the wrong reason for his low water.

**How often.** On drawn trips, 41 of 745 links about a falling gradient were for low water whose worst moment wasn't on a fall.

### For the owner to decide
1. **Should a door that's never shut be blamed, if the volunteer shovels often?** Take 200 mm of water, 22,000 g on each patch, the regulator at 100%, the cutoff at 35%, a gradient of 15, and the injector at 70% whenever the level is under 100 mm. The door stays at 100% for ten minutes, with 2,500 g on the thinnest patch every eight seconds. Steam falls to 1,068 kPa, and the debrief says "No one change beforehand was found to help much." Closing the door to 25% between shovelfuls leaves 124 kPa more. Each shovelful excuses the door for ten seconds, which NOTES.md doesn't say.
2. **Should "Start within" look past the 15 minutes?** At 0:00, ask about the ticket's hill, followed from 9:40: "Left alone, steam runs short in 15 minutes, at 3,370 m. Start within 12 minutes." Asked again at 12:00, it says "Even starting now, water runs short in 7 minutes", and a crew who start then do run short, at 19:29. A start at 11:00 gets them over. That's within rule 9, but the line doesn't say that its promise ends at 15:00.
3. **Should a link say so if its remedy bares the firebox, but hasn't yet melted the plug?** Take 22,000 g on each patch, 100,000 g in the tank, the door at 15%, the cutoff at 35%, the regulator at 100%, the damper at 20%, the injector at 30% and a gradient of 15. At 10:00 the level is 86 mm, and the damper's link says just "Opening it would have left 258 kPa more." With it open, the level is -5 mm by then, and the tank is empty.
4. **Is a slower debrief all right for levers that flicker in every frame?** README's times are for a control that moves once a second. With seven controls that flicker by 1%, an hour's run took 1 second to debrief at one frame a second, and 5.5 at sixty. Eight hours at sixty took 23.
5. **"Start within" is rounded down**, where the ticket says to the nearest minute. That's the open question in NOTES.md. Its reason holds: on the ticket's hill a start at 4:33 runs short of nothing, and one at 5:00 runs short of water at 11:51.

## 2027-01-09, second review, at 1119fa8

Three more bugs, all in the debrief. The third is small. The two above are still open, and the numbers go on from theirs. Each case has the usual setup, except as it says.

### What was tried
All of it was through the C header, against a release build. The first review checked the links that are given, so this one looked at what's left unsaid, and at which action is named.
- 20,000 drawn trips with stations, falls, small tanks and small bunkers. Links were held against the readings: whether the safety valve really lifted, the injector really passed water, and the named movement really went the wrong way. Steam shortages with no link were run again with one thing changed.
- The same firing reported by different calls, and the edge of the minute that ends a stretch.
- 1,728 hills, for what the look ahead leaves out. None of its 141 "Even starting now" answers had a later start that got through.
- Debriefing partway and again later. All 403 findings that were five minutes old stayed the same.
- Runs on four threads at once, each freed on another, from C++, and under valgrind and helgrind. Nothing was wrong.
- Hour-long shortages with up to five mistakes that keep coming back. The slowest debrief took 1.3 seconds with the injector flickering, and 2.4 with more levers flickering. README gives 0.6 for one control.

### Bug 3: an injector that's left on in the station is never blamed
**Input.** The injector goes to 100% at 0:00. At 4:00 it goes to 0, the cutoff to 35% and the regulator to 30%. Debrief at 8:00.

**What it did.**

    Steam was short from 4:01 to 8:00, and fell to 1,016 kPa at 4:30.
      No one change beforehand was found to help much.

**The right answer** links the shortage to the injector, as SPEC.md asks. That feed is all that the fireman did, and it took the pressure from 1,450 to 1,018 kPa before the train moved. Without it, nothing runs short. Nor does anything for a crew who feed only at 90% of the set pressure or more, and they end with 140 mm, so neither of NOTES.md's excuses applies. Rule 6 itself calls feeding early without steam to spare a mistake. It's the one that a volunteer who has been taught to feed early is likeliest to make.

With the regulator at 1% from 0:00, the train still stands and steam still falls to 1,016 kPa. But then the injector is named, with a gain of 369 kPa. Neither README.md nor NOTES.md says that a mistake only counts with the regulator open. The header's nearest words are "when the engine needed the heat, and not beforehand".

Coasting downhill is the same, and so is the damper. Take 1,200 kPa and 25,000 g on each patch. At 0:00 the door goes to 15%, the cutoff to 35%, the blower to 50% and the damper to 0. At 8:00 the damper goes to 100% and the regulator to 40%. At 12:00, steam has been short from 8:01 to 10:39, with no link. With the damper left open, nothing runs short.

**How often.** Of 2,580 drawn steam shortages, 53 had no link to the injector, though stopping such feed while the regulator was shut left at least 100 kPa more, and took no water that was needed. 35 of those had no link at all.

### Bug 4: closing the damper is named for drawing the fire hard, and the blower that did it isn't
**Input.** The engine stands with 25,000 g on each patch. At 0:00 the door goes to 15% and the blower to 100%. At 0:30 the damper goes from 100% down to 50%. Debrief at 15:00.

**What it did.** Water falls to 45 mm, and the first link is:

      From 1:04 to 14:58, the fire was drawn hard at full pressure (damper to 50% at 0:30). Shutting the damper would have left 92 mm more.

**The right answer** names the blower at 0:00, which the finding never mentions. With the blower off, the level is 142 mm and nothing runs short. The movement that's named helped: without it, the warning comes 102 seconds sooner and the water falls to 29 mm. Rule 5 says that a shortage is only blamed on something that made it worse. The volunteer is told off for the one right thing that he did. If he makes the same two movements in the other order, the blower is named.

**How often.** On drawn trips, 195 of 3,583 links about a fire that's drawn hard named a movement that turned the damper or the blower down.

### Bug 5: a break of exactly a minute ends a stretch
**Input.** The engine has 200 mm of water. At 0:00 the cutoff goes to 35%, the regulator to 60%, the gradient to 10 and the damper to 20%. The damper goes to 100% at 2:00, and back to 20% at 3:00. Debrief at 5:00.

**What it did.** "In 2 stretches from 0:00 to 4:59, the damper starved the fire of air", with a `stretch_count` of 2.

**The right answer** is one stretch, as it gives if the damper goes back at 2:59. NOTES.md says "Only a break of over a minute ends a stretch", and this break is 60 seconds.

### For the owner to decide
6. **Should a melted plug be explained, if the level was lower earlier on?** Take 60 mm of water and 22,000 g on each patch. At 0:00 the door goes to 15%, the cutoff to 35% and the regulator to 25%. The gradient is -25 from 1:00 to 1:10, and otherwise level. Nobody feeds, and the plug melts at 7:03. Links only go up to the worst moment, which is 1:05, so the first one under "The fusible plug melted" is the ten-second dip. The six minutes without feed that melted it aren't mentioned.
7. **Is it still all right that a link keeps quiet about feed that's needed after the worst moment?** You settled this as it stands, but it can cost the plug. Take 100 mm of water, 22,000 g on each patch and a train of 120,000 kg. At 0:00 the door goes to 15%, the cutoff to 35%, the regulator to 60%, the gradient to 15 and the damper to 10%. At 3:00 the gradient goes to -20, the regulator to 0 and the brake to 12%. At 8:00 the plug is whole, and the damper's link, from 0:00 to 2:59, says just "Opening it would have left 384 kPa more." A crew who do that melt the plug at 3:42.
8. **Should the look ahead tell of low water that comes after short steam?** With 110 mm of water, ask at 0:00 about (0, 0, 25, 25, 0), (500, 5, 100, 35, 0), (4500, -10, 0, 25, 7), followed from 0:00. Both halves of the answer speak only of steam. Left alone, the plug melts at 5:19. That was so for 54 of the 429 answers that named only steam.
9. **Should it matter how many calls report a shovelful?** A trainer may well spread one over several patches. Take 240 mm of water and 6,000 g on each patch, with the door at 15%, the cutoff at 40%, the regulator at 100% and a gradient of 10. At 0:00 and every ten seconds after, 5,000 g goes on the next patch in turn. At 5:00 steam is down to 926 kPa, with no link. Report each as two calls of 2,500 g, and the engine is the same, but the fire "got too little coal", for 184 kPa. A crew who add a further 1,000 g each time are blamed too, though they fired more than the crew who weren't.
10. **Should an injector that passes no water count as cooling the boiler?** Take 1,000,000 g in the tank and 22,000 g on each patch, with the cutoff at 35%, the regulator and the injector at 100% and a gradient of 15. The tank is empty from 5:34. At 20:00 the second finding says "From 0:23 to 19:58, the injector cooled a boiler that needed its heat", and nothing tells of the empty tank.

# Notes

## Open questions
- Should a remedy's plug be checked for more than five minutes after the shortage? A crew should be warned if they'd melt a plug that really held, but the ticket also speaks of "the time for which its plug is checked", so that time is as it was. Take 100 mm of water, 22,000 g on each patch and a train of 120,000 kg. At 0:00 the door goes to 15%, the cutoff to 35%, the regulator to 60%, the gradient to 15 and the damper to 10%. At 3:00 the regulator goes to 0 and the brake to 12%, and at 8:00 the gradient to -20. The real plug holds. A crew who open the damper as told melt it at 8:20, with no warning. If the fall comes a second sooner, the link asks for more feed from 7:59.

## Rules that must always hold
1. Every gram of coal is in the bunker, on the grate, burnt or gone as smoke.
2. Every gram of water is in the tank or the boiler, or is counted where it left, the safety valve included.
3. The safety valve is open, and lets steam out, whenever the pressure is above its setting. So the pressure never runs away.
4. The low-water warning goes by the true level over the firebox on the present gradient, whatever the gauge shows. The firebox is never bare without it.
5. A shortage is only blamed on something that really happened earlier, and that made it worse.
6. On a hard hill, a sensible fireman who puts coal and water in minutes ahead gets the train up better than one who waits until they're needed. That isn't so of any coal or water that goes in early. Feeding early without steam to spare, filling the boiler until it primes, or heaping coal on a thick fire can be slower than waiting. A hill that the train can rush, or that leaves steam to spare, can go a few seconds either way. And unless the fire is well built, early water may add nothing to early coal, or cost some seconds.
7. A number that is out of range is refused, and changes nothing.
8. A crew that knows only a link's words and these notes gets the gain that it promises. If they'd melt a plug that really held, by five minutes after the shortage, the link warns them.
9. A crew that drives a line as given, and starts as the good fireman by the time that the look ahead tells it, runs short of nothing in those 15 minutes.
10. Looking ahead changes nothing in the run or its debrief.

## Other rules
- The engine has two cylinders, weighs 70 tonnes, and has a grate of 2.4 square metres. It runs chimney first, so a climb sends the water back over the firebox.
- A run begins with the regulator, brake, blower, injector and door shut or off, the damper and the gauge's cocks open, and the cutoff at 75%.
- The safety valve shuts again 30 kPa below its setting.
- The injector gives up to 3 kg a second. It needs 300 kPa, and stops when the boiler is full.
- The gauge reads high on a climb and while steam is drawn. Shutting its cocks freezes it.
- Above 250 mm on level track, the boiler primes and the cylinders lose half their pull.
- The fusible plug melts after 20 seconds with part of the firebox bare. The fire then stops for good, the steam leaks away, and no later shortage is reported.
- A train that stalls is held, and never rolls back. Its wheels never slip.
- A shortage is low water, or less than 85% of the set pressure with the regulator open. That's judged as each second ends, so a warning is a shortage only once a second has ended with it on.
- A supply that runs short again within a minute is the same shortage.
- To follow a link, a crew makes the same run again, with every real action at its real second. From the link's first second to its last, both included, and in any breaks between, they watch their own engine for the lapse below. A shovelful is judged just before it goes on, and all else once that second's actions are done. Where they see it, they use the remedy for that second alone, and then the real setting holds again. The gain is read as the clock reaches the worst moment. A level is the true level, and steam to spare is at least 90% of the set pressure.
  - **Building the fire sooner.** The lapse is a grate with under 240 kg, once the last shovelful, if any, has had a second for each whole 500 g of it. The remedy is a further shovelful of 5,000 g on the thinnest patch. A shut door is opened for it, and shut again at once.
  - **Firing the thinnest patch.** The lapse is a shovelful for a patch that already has over 8,000 g more than the thinnest. It goes on the thinnest instead.
  - **Letting it burn through.** The lapse is a shovelful for a grate that already has over 480 kg. It stays in the bunker.
  - **Closing it to a crack.** The lapse is a door over 25%, ten seconds or more after both its real opening past 25% and the last shovelful. The remedy is 25%.
  - **Opening it.** The lapse is a damper under 70%, with the regulator open or without steam to spare. This one goes by the real run's pressure, and not the crew's own. The remedy is 100%, in just the seconds that really were lapses.
  - **Feeding only while there was steam to spare.** The lapse is an injector that's on at all without steam to spare, whether the regulator is open or shut. The remedy is to shut it off, but at a level of 100 mm or less it's left at its real setting. If that ever happens, the link says so straight after its gain.
  - **Shortening it.** The lapse is a cutoff over 40% with the regulator open, at over 6,000 mm a second. The remedy is 40%.
  - **Feeding sooner.** The lapse is a level under 100 mm with the injector not full on. The remedy is the injector full on.
  - **Shutting the damper.** The lapse is a damper that's open at all, at 98% of the set pressure or more. The remedy is 0%.
  - **Level track.** This is only for low water whose worst moment is on a fall. The lapse is a second of that fall, since the last second that was spent on level or rising track. The remedy is a gradient of 0.
  - **Feeding for it.** This is only for low water whose worst moment is on a fall. The lapse is a second in which the gradient is higher than that fall's, the injector isn't full on, there's steam to spare, and the level would be under 100 mm on that fall and under 250 mm on level track. The remedy is the injector full on, and the injector is the control at fault.
- In those remedies, fresh and burning coal both count, the thinnest patch is the lowest-numbered on a tie, and a shovelful takes what's left in the bunker if that's less.
- A link about too little water for a fall also gives the remedy's glass as the link's last second ends. It's what the crew would have seen, so shut cocks freeze it. It's told straight after the gain, before any word of priming or the plug.
- A cause is named only if putting it right gives 25 kPa or 10 mm more at the shortage's worst moment. Each gain is for that cause alone, so gains don't add up.
- A finding has one link at most for each cause. A link covers one or more stretches of that mistake, and says how many. A break of a minute or more ends a stretch.
- A link begins with a stretch, or within one at the first lapse from a movement on. That's a movement of the control at fault: the damper or the blower for a fire that's drawn hard, and the gradient for a fall. A link about coal only begins with a stretch, and every link ends with one.
- The action that's named is the one that left the control where it was as the link begins. For a fire that's drawn hard, take the damper's and the blower's, leaving out a blower that's off. The latest of them that turned its control up is named. If none did, it's the blower's, or failing that the damper's.
- A link about too little feed, too little water for a fall, or a fire that's drawn hard tells its action as "injector left at 20% from 1:00", whatever the setting, since that movement may have gone the right way.
- A link's gain comes from putting the mistake right within the link's own times, and at no other. The injector's remedy also feeds earlier, if the link allows for "filling the boiler beforehand". That's the injector full on in each second with at least 95% of the set pressure and a level under 200 mm, from 15 minutes before the shortage began to the link's last second. It's left out if it would make the boiler prime before the worst moment.
- A link begins as late as it can. All that it leaves out, of earlier stretches and of its own first, has to add less than 10 kPa or 4 mm, and not be needed for the cause to be named. So small lapses that only matter together are reported.
- A link leaves out later stretches that add nothing to its gain.
- In the debrief's replays, the driver and the gradients keep their real times, even if the train would have been further on.
- The feed is the real run's too, unless a remedy for steam has its level over 20 mm below the real run's, or below it at all with its own warning on, once a second's actions are done. The injector is then full on for that second. That goes on past the link's times, for as long as the plug is checked. A link about the injector has no such extra feed, and is the only one to count on feeding less.
- If that extra feed begins before the worst moment, the link says "That allows for more feed". If it begins later, the link gives its first second, as "More feed would have been needed from 3:00". A second in which the injector is full on already, or the tank is empty, isn't extra feed.
- The injector isn't blamed for a steam shortage if feeding differently would have left the water low, and lower than it really was, up to five minutes after the shortage.
- Nor is it blamed unless shutting it off within the link's times is itself worth 10 kPa, with or without the earlier feed.
- If either of those lets the injector off at the latest start, the link begins at the latest where neither does. That start still has to gain 25 kPa, and fall short of the best by less than 10. With no such start, the injector is let off altogether.
- A remedy's plug is checked until five minutes after the shortage's last second, or until the debrief if that's sooner. Any remedy but the injector's is named even if it would have melted the plug by then. If the real plug was whole at that moment, the link says so, and when. It says so too if the remedy would have made the boiler prime before the worst moment.
- A look ahead covers the run's next 900 seconds. While the driver follows its line, each second begins with the gradient, regulator, cutoff and brake set by the last section that the train has reached. Before then, or with none reached, they stay as they are. Left alone, nothing else is touched.
- Once the good fireman starts, he does this every second, after the driver:
  - The door is at 15% and the damper at 100%. The blower is full on under 95% of the set pressure, and otherwise off.
  - The injector is full on if the true level is under 75 mm, or if there's at least 90% of the set pressure and the level would be under 225 mm on level track. Otherwise it's off.
  - In his first second and every tenth after, if the grate has under 300 kg, he puts 5,000 g, or what's left, on the patch with least coal, the lowest-numbered on a tie.
- The time to start by is the second before the first start that runs short, even if some later start wouldn't. If nothing runs short left alone, he isn't tried.
- A look ahead tells a shortage by the first coming second that ends with a supply short, even one that's short already, and the distance then, rounded down. If both are short, water is named.
- A look ahead's plain data has exact seconds on the run's clock, and an answer that tells of a shortage holds the second of asking. Its line tells each time from that second, so it's the same whenever it's put into words.
- In that line, a time under a minute is exact. From a minute up, a shortage's time is to the nearest minute, and a half goes up. The time to start within is rounded down to whole minutes, for rule 9. If the second to start by is the second of asking, it says "Start now."
- A look ahead is refused if the plug has melted, the second or a metre is negative, the metres don't strictly rise, or any section's gradient or setting is out of range, reached or not. The reason is the first of those that applies, taking the sections in order.
- A look ahead answers within half a second, even with 10,000 sections, late in a long run.

# Notes

## Rules that must always hold
1. Every gram of coal is in the bunker, on the grate, burnt or gone as smoke.
2. Every gram of water is in the tank or the boiler, or is counted where it left, the safety valve included.
3. The safety valve is open, and lets steam out, whenever the pressure is above its setting. So the pressure never runs away.
4. The low-water warning goes by the true level over the firebox on the present gradient, whatever the gauge shows. The firebox is never bare without it.
5. A shortage is only blamed on something that really happened earlier, and that made it worse.
6. On a hard hill, a sensible fireman who puts coal and water in minutes ahead gets the train up better than one who waits until they're needed. That isn't so of any coal or water that goes in early. Feeding early without steam to spare, filling the boiler until it primes, or heaping coal on a thick fire can be slower than waiting. A hill that the train can rush, or that leaves steam to spare, can go a few seconds either way. And unless the fire is well built, early water may add nothing to early coal, or cost some seconds.
7. A number that is out of range is refused, and changes nothing.
8. A crew that knows only a link's words and these notes gets the gain that it promises. If they'd melt a plug that really held, by five minutes after the shortage, the link warns them.
9. A crew that drives a line as given, and starts as the good fireman by the time that the look ahead tells it, runs short of nothing in those 15 minutes.
10. Looking ahead changes nothing in the run or its debrief.

## Other rules

### The engine
- The engine has two cylinders, weighs 70 tonnes, and has a grate of 2.4 square metres. It runs chimney first, so a climb sends the water back over the firebox.
- A run begins with the regulator, brake, blower, injector and door shut or off, the damper and the gauge's cocks open, and the cutoff at 75%.
- The safety valve shuts again 30 kPa below its setting.
- The injector gives up to 3 kg a second. It needs 300 kPa, and stops when the boiler is full.
- The gauge reads high on a climb and while steam is drawn. Shutting its cocks freezes it.
- Above 250 mm on level track, the boiler primes and the cylinders lose half their pull.
- The fusible plug melts after 20 seconds with part of the firebox bare. The fire then stops for good, the steam leaks away, and no later shortage is reported.
- A train that stalls is held, and never rolls back. Its wheels never slip.
- A supply that runs short again within a minute is the same shortage.

### Following a link
A crew makes the same run again, with every real action and gradient at its real second, even if the train would have been further on. From the link's first second to its last, both included, and in any breaks between, they watch their own engine for the lapse. A shovelful is judged just before it goes on, and all else once that second's actions are done. Where they see the lapse, they use the remedy for that second alone, and then the real setting holds again. The gain is read as the clock reaches the worst moment.

A level is the true level, and steam to spare is at least 90% of the set pressure. Fresh and burning coal both count, the thinnest patch is the lowest-numbered on a tie, and a shovelful takes what's left in the bunker if that's less.

- **Building the fire sooner.** The lapse is a grate with under 240 kg, once the last shovelful, if any, has had a second for each whole 500 g of it. The remedy is a further shovelful of 5,000 g on the thinnest patch. A shut door is opened for it, and shut again at once.
- **Firing the thinnest patch.** The lapse is a shovelful for a patch that already has over 8,000 g more than the thinnest. It goes on the thinnest instead.
- **Letting it burn through.** The lapse is a shovelful for a grate that already has over 480 kg. It stays in the bunker.
- **Closing it to a crack.** The lapse is a door over 25%, ten seconds or more after both its real opening past 25% and the last shovelful. The remedy is 25%.
- **Opening it.** The lapse is a damper under 70%, with the regulator open or without steam to spare. This one goes by the real run's pressure, and not the crew's own. The remedy is 100%, in just the seconds that really were lapses.
- **Feeding only while there was steam to spare.** The lapse is an injector that's on at all without steam to spare, whether the regulator is open or shut. The remedy is to shut it off, but at a level of 100 mm or less it's left at its real setting. If that ever happens, the link says so straight after its gain.
- **Shortening it.** The lapse is a cutoff over 40% with the regulator open, at over 6,000 mm a second. The remedy is 40%.
- **Feeding sooner.** The lapse is a level under 100 mm with the injector not full on. The remedy is the injector full on.
- **Shutting the damper.** The lapse is a damper that's open at all, at 98% of the set pressure or more. The remedy is 0%.
- **Level track.** This is only for low water whose worst moment is on a fall. The lapse is a second of that fall, since the last second that was spent on level or rising track. The remedy is a gradient of 0.
- **Feeding for it.** This is only for low water whose worst moment is on a fall. The lapse is a second in which the gradient is higher than that fall's, the injector isn't full on, there's steam to spare, and the level would be under 100 mm on that fall and under 250 mm on level track. The remedy is the injector full on. Straight after its gain, the link gives the glass that the crew would have seen as its last second ended, so shut cocks freeze that too.

Only two kinds of feed go beyond a link's own times:
- **Filling the boiler beforehand** is part of the injector's remedy, if the link allows for it. The injector is full on in each second with at least 95% of the set pressure and a level under 200 mm, from 15 minutes before the shortage began to the link's last second. It's left out if it would make the boiler prime before the worst moment.
- **More feed** is part of every other remedy for steam, for as long as the plug is checked. Once a second's actions are done, the injector goes full on for that second if the crew's level is over 20 mm below the real run's, or below it at all with their own warning on. A second in which it's full on already, or the tank is empty, doesn't count. If that begins before the worst moment, the link says "That allows for more feed". If it begins later, the link gives its first second, as "More feed would have been needed from 3:00".

### What a link blames
- A finding has one link at most for each cause, and only if putting it right gives 25 kPa or 10 mm more at the worst moment. Each gain is for that cause alone, so gains don't add up.
- A link covers one or more stretches of lapses, and says how many. A break of a minute or more ends a stretch. A link ends with a stretch, and leaves out later ones that add nothing to its gain.
- A link begins with a stretch, or within one at the first lapse from a movement of the control at fault. That's the control that the remedy moves, and for a fire that's drawn hard the blower too. It's the gradient for level track, and there's none for coal. Of those starts it takes the latest for which all that's left out adds less than 10 kPa or 4 mm, and isn't needed for the cause to be named. So small lapses that only matter together are reported.
- The injector has two excuses. One is that its remedy would have left the water low, and lower than it really was, while the plug is checked. The other is that shutting it off within the link's times isn't itself worth 10 kPa, either with or without filling the boiler beforehand. Its link begins at the latest start that has neither excuse, gains 25 kPa, and falls short of the best by less than 10. With no such start, the injector isn't blamed.
- The action that's named is the one that left the control at fault where it was as the link begins. For a fire that's drawn hard, take the damper's and the blower's, leaving out a blower that's off. The latest of them that turned its control up is named. If none did, it's the blower's, or failing that the damper's.
- A link about too little feed, too little water for a fall, or a fire that's drawn hard tells its action as "injector left at 20% from 1:00", whatever the setting, since that movement may have gone the right way.
- Any remedy but the injector's is named even if it isn't safe. The link then says if it would have made the boiler prime before the worst moment, and when it would have melted a plug that was really whole at that moment. The plug is checked until five minutes after the shortage's last second, or until the debrief if that's sooner.

### Looking ahead
- A look ahead covers the run's next 900 seconds. While the driver follows its line, each second begins with the gradient, regulator, cutoff and brake set by the last section that the train has reached. Before then, or with none reached, they stay as they are. Left alone, nothing else is touched.
- Once the good fireman starts, he does this every second, after the driver:
  - The door is at 15% and the damper at 100%. The blower is full on under 95% of the set pressure, and otherwise off.
  - The injector is full on if the true level is under 75 mm, or if there's at least 90% of the set pressure and the level would be under 225 mm on level track. Otherwise it's off.
  - In his first second and every tenth after, if the grate has under 300 kg, he puts 5,000 g, or what's left, on the patch with least coal, the lowest-numbered on a tie.
- The time to start by is the second before the first start that runs short, even if some later start wouldn't. If it's the second of asking, the words say "Start now." If nothing runs short left alone, he isn't tried.
- A look ahead tells a shortage by the first coming second that ends with a supply short, even one that's short already, and the distance then, rounded down. If both are short, water is named.
- A look ahead is refused if the plug has melted, the second or a metre is negative, the metres don't strictly rise, or any section's gradient or setting is out of range, reached or not. The reason is the first of those that applies, taking the sections in order.

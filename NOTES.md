# Notes

The owner has settled these assumptions:
1. **The plant holds its outlet temperature when the feed changes, unless its file has `fixed_heat`.** Then the outlet is forecast by a heat balance, and rounded down to a hundredth. Either way, a forecast keeps every other present reading, and the screen says which temperature the figure is for.
2. **The curve is the highest relative humidity of the outlet air at each outlet temperature,** with straight lines between the plant's points. The margin is that limit less the outlet humidity, in points of %RH.
3. **The curve's range is its span of temperatures,** ends included. Inside that span, air that's damper than every point of the curve is over the line, and not unknown.
4. **The plant says how far apart is too far,** with one limit for all sensors. The same limit applies between each reading and the clock.
5. **The readings come from a file that the plant's logger adds lines to.** The airflow is all the air that enters the dryer, with the weather's moisture in it. Dehumidifiers, direct gas firing and leaks aren't allowed for.
6. **A late line corrects the unknown time after a line that was too far ahead or damaged, or a part that was passed over,** from its own time. If the bad line is read at second 3, and at second 10 its sensor's line for second 6 is read, 3 seconds are unknown.
7. **Only feed values that were held start the settling.** A change that's hidden in a stretch with no value isn't waited for, and the feed isn't held through a part that's passed over.
8. **With fixed heat, nothing is suggested if the longest run of safe rates has no multiple of `feed_step` in it,** even if a shorter run has one.

## Rules that must always hold
1. Readings that are too far apart in time, or too old, are never combined into one margin.
2. Without fixed heat, if I run the suggested feed rate, or any lower one, with the present readings, I'm not over the line. It's rounded down, and one more kg/h would be over, or one more step if the plant has a `feed_step`.
3. Outside the curve's range, the margin and the feed rate are unknown. The curve is never extended.
4. All the water that enters the dryer leaves it, in the powder or in the outlet air.
5. Time over the line is neither lost nor made up. Time with no margin is counted as unknown, and never as safe.
6. If every line is read within the gap of its own time, the times come out, once those lines are in, as if none had been late. A line that comes after a newer one from its sensor is still ignored, if the clock has reached that one.
7. Over, under and unknown always add up to the time counted since the start or the last reset.
8. A corrected moment never combines readings that were too far apart, or uses a reading before it was taken or read, whichever came first.
9. A reading that's ahead of the clock never shuts out a later line of its sensor that's within the gap of the clock.
10. There's never a margin from a sensor's old value when its last line was too far ahead or damaged, or may have been passed over. Nor is there when a copy that's renamed over the log has corrected that value in its last 4 MiB.
11. With fixed heat, every whole rate from the lowest shown to the highest is safe. Without a `feed_step`, the next one at either end isn't, or is out of the feed's range. A rate is safe if its forecast outlet is inside the curve's range, and its forecast margin is zero or more.
12. A forecast for the present feed is the present outlet and margin, whenever it's known.
13. A trial never changes the real margin, the highest feed, the trail or the times.
14. Whenever the real margin is unknown or the dryer is settling, the highest feed and every forecast are unknown.
15. With a `feed_step`, every suggested rate is a multiple of it, and less than one step from the figure without it. The highest is rounded down, and the lowest up.
16. The step never changes the margin, the trail, the times, the settling, or the forecast for a given rate.
17. As far back as late lines correct, time that was passed over never counts as under the line. It begins when the newest line before that part began to count, whichever sensor's that was.
18. The times are the same wherever in the program's work a suspension begins.

## Other rules
- Readings are rounded to the nearest hundredth. After that, the outlet humidity is rounded up and the limit down, so the margin errs by a few hundredths of a point on the safe side.
- A margin of exactly zero isn't over the line, and is shown as close to it. Readings exactly the gap apart are still combined.
- With several products and no `--product`, the screen asks for one, and is unknown until it's chosen.
- A value that's unreadable or out of range makes the margin unknown until that sensor gives a good one. A stopped fan is such a case.
- A line that doesn't begin with a time and a sensor, or names another sensor, is skipped, and counted at the foot of the screen. Blank lines and a `time,sensor,value` header aren't counted.
- Lines that a copy adds to the log are new lines, so they're counted as skipped if they're too old. So are those in a log that was empty when it was first seen. A replacement's lines that are skipped for another reason are counted again.
- A damaged line that begins with a good time and a sensor is also that sensor's reading, with no value. It's counted once. A comma inside quotes doesn't end a field, unless the line isn't valid CSV.
- Of a sensor's two lines with the same time, the later line wins.
- A line isn't read until its line break is written. A log that's missing is reported and waited for, and one that's replaced or emptied is read from its start, unless the replacement only adds lines.
- A copy's lines follow the usual rules, so only a sensor's last line can be corrected. Deleting that line, or dating it earlier, doesn't withdraw its value. If a sensor's last line is damaged or too far ahead, the good line before it is a late line when the copy is read, so it corrects the unknown time up to then.
- A log that's moved away or removed is still followed, until something is written to its replacement. So a rotation loses no lines, unless the log is emptied in place, or a file comes and goes between two looks.
- If a read of the log takes over a second, as on a network share that has hung, the screen says so and carries on, so the readings get too old as usual. Lines that it held up are late lines, and correct only as far back as the gap.
- A long log that was missing at the start, or that replaces another, gives the notice that part of it was passed over. One that was only unreadable at the start doesn't.
- That notice shares the foot's one row with any skipped lines or failure, and follows them, so a narrow screen may cut it off.
- A sensor whose last line was too far ahead or damaged, or may have been passed over, is listed as unknown, and is named before a sensor with another fault. If several of those happened to it, the reason is its last bad line's.
- The times count from the start of the program or the last reset, and aren't saved. They carry on through a change of product. Time over the line is shown rounded up to a second, and the others down.
- Lines that piled up while the program was suspended are counted by their own times, however long ago that was and however the sensors are interleaved. They correct the time before the suspension only as far back as the gap from the clock.
- If the program is held up for over a tenth of a second during a look, it reads the log again before it counts that time, up to ten reads in a row. A shorter stop only makes lines that much later. A suspension doesn't count toward the second that a read may take, but a read that was already overdue stays so.
- The times follow the computer's clock, so setting it forward adds time, which is unknown once the readings are too old. If it's set back, the stretch that it repeats is counted a second time, and late lines correct only that second pass. Readings that this leaves too far ahead count again from the moment that the clock is within the gap of them.
- The trail has only the points that the screen showed in the last ten minutes, and starts again when the product changes. A point that's off the chart is an arrow at its edge.
- For settling, a feed value is held from when its line counts until the next one does, however old it gets, or until the feed has no value. A line that's ignored, or is replaced from its own start, was never held. The wait ends exactly `settle_seconds` after the last value that differs.
- Setting the clock back neither ends the settling nor starts it again. Setting it forward shortens it.
- The highest feed is said to be at the end of the curve's range if one more kg/h would take the outlet outside it. With a step, that's judged before the highest is rounded.
- Zero is a multiple of every step, so the highest feed is 0 kg/h if only rates below the first step are safe.
- A `feed_step` is written as plain digits, like the other whole numbers, so `250.0` and `"250"` are refused. So is `null`.
- A trial's rate is typed as digits, with or without commas between the thousands. One that's refused is cleared, and asked for again. Pressing t ends the trial before it. While it asks, every letter is typed into the answer, even q.
- A trial takes the place of the water panel, and the close-up widens to hold its mark. It outlasts a reset and an unknown margin.
- A name that doesn't fit is cut short with an ellipsis. The list of products shows 45 characters of each, and the top row puts the dryer's name first.
- The plant's file is read once, at the start. A setting that's unknown or invalid stops the program with exit code 2.

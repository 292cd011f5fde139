# Notes

## Rules that must always hold
1. Readings that are too far apart in time, or too old, are never combined into one margin, even when a moment is corrected. No reading is used before it was taken or read, whichever came first.
2. All the water that enters the dryer leaves it, in the powder or in the outlet air.
3. The curve is never extended, so outside its range the margin is unknown. Whenever the margin is unknown or the dryer is settling, the highest feed and every forecast are unknown.
4. Every whole rate up to the highest feed is safe, from zero without fixed heat, and from the lowest shown with it. Without a `feed_step`, the next rate at either end isn't safe, or is out of the feed's range.
5. With a `feed_step`, every suggested rate is a multiple of it, and less than one step from the figure without it. The highest is rounded down, and the lowest up.
6. A forecast for the present feed is the present outlet and margin, whenever it's known.
7. Neither a trial nor the step changes the real margin, the trail or the times. A trial never changes the highest feed, and the step never changes the settling or the forecast for a given rate.
8. Over, under and unknown always add up to the time counted since the start or the last reset. Time over the line is neither lost nor made up, and time with no margin is unknown.
9. If every line is read within the gap of its own time, the times come out, once those lines are in, as if none had been late.
10. The times are the same wherever in the program's work a suspension begins.
11. A line that comes after a newer one from its sensor is ignored if the clock has reached that one. A reading that's still ahead of the clock never shuts out a later line that's within the gap of the clock.
12. There's never a margin from a sensor's old value when its last line was too far ahead or damaged, or may have been passed over. Nor is there when a copy that's renamed over the log has corrected that value in its last 4 MiB.
13. As far back as late lines correct, time that was passed over never counts as under the line. It begins when the newest line before that part began to count, whichever sensor's that was.

## Other rules
### The margin and the feed
- Readings are rounded to the nearest hundredth. With the later roundings, the margin errs by a few hundredths of a point on the safe side.
- A margin of exactly zero is shown as close to the line, even with a `warning_margin` of 0.
- Readings exactly the gap apart are still combined.
- The curve's range is its span of temperatures, ends included. Inside it, air that's damper than every point of the curve is over the line, and not unknown.
- The highest feed is said to be at the end of the curve's range if one more kg/h would take the outlet outside it.
- Zero is a multiple of every step, so the highest feed is 0 kg/h if only rates below the first step are safe.
- For the settling, a feed value is held from when its line counts until the next one does, however old it gets, or until the feed has no value. A line that's ignored, or is replaced from its own start, was never held. The wait ends exactly `settle_seconds` after the last value that differs.

### The log's lines
- A line isn't read until its line break is written.
- A value that's unreadable or out of range makes the margin unknown until that sensor gives a good one. A stopped fan is such a case.
- Of a sensor's two lines with the same time, the later line wins.
- A line that doesn't begin with a time and a sensor, or names another sensor, is skipped, and counted at the foot. Blank lines and a `time,sensor,value` header aren't counted. A reset doesn't clear the count.
- A damaged line that begins with a good time and a sensor is also that sensor's reading, with no value. It's counted once. A comma inside quotes doesn't end a field, unless the line isn't valid CSV.

### The log's file
- A log that's missing is reported and waited for. One that's moved away or removed is still followed until something is written to its replacement, and one that's emptied is read from its start.
- Lines that a copy adds to the log are new lines, so they're counted as skipped if they're too old. So are those in a log that was empty when it was first seen. A replacement's lines that are skipped for another reason are counted again.
- A long log that was missing at the start, or that replaces another, gives the notice that part of it was passed over. One that was only unreadable at the start doesn't.
- If a read takes over a second, as on a network share that has hung, the screen says so and carries on, so the readings get too old as usual. Lines that it held up are late lines.

### The times and the clock
- A late line corrects the unknown time after a line that was too far ahead or damaged, or a part that was passed over. If the bad line is read at second 3, and at second 10 its sensor's line for second 6 is read, 3 seconds are unknown.
- Lines that piled up during a suspension count however long it was, and however the sensors are interleaved. They correct the time before it only as far back as the gap from the clock.
- If the program is held up for over a tenth of a second during a look, it reads the log again before it counts that time, up to ten reads in a row. A shorter stop only makes lines that much later. A suspension doesn't count toward the second that a read may take, but a read that was already overdue stays so.
- Setting the clock forward adds time, which is unknown once the readings are too old, and shortens the settling.
- If the clock is set back, the stretch that it repeats is counted a second time, and late lines correct only that second pass. Readings that this leaves too far ahead count again once the clock is within the gap of them. The settling neither ends nor starts again.

### The screen
- With several products and no `--product`, the screen asks for one, and is unknown until it's chosen.
- A sensor whose last line was too far ahead or damaged, or may have been passed over, is listed as unknown, and is named before a sensor with another fault. If several of those happened to it, the reason is its last bad line's.
- The foot has one row, where the notice of a part that was passed over follows any skipped lines or failure.
- Time over the line is shown rounded up to a second, and the other times down.
- The trail has only the points that the screen showed in the last ten minutes, and starts again when the product changes. A point that's off the chart is an arrow at its edge.
- A trial's rate is typed as digits, with or without commas between the thousands. One that's refused is cleared, and asked for again. Pressing t ends the trial before it. While it asks, every letter is typed into the answer, even q.
- A trial takes the place of the water panel, and the close-up widens to hold its mark. It outlasts a reset and an unknown margin.
- A name that's cut short ends with an ellipsis. The list of products shows 45 characters of each, and the top row puts the dryer's name first.

### The plant's file
- The plant's file is read once, at the start. A setting that's unknown or invalid stops the program with exit code 2.
- A whole number, such as `feed_step`, is written as plain digits, so `250.0` and `"250"` are refused.

# Notes

## Open questions about the spec
1. **Does the plant hold its outlet temperature when the feed changes?** The highest feed rate assumes so: it changes the feed and keeps every other present reading. If the outlet is left to cool as the feed rises, its relative humidity climbs faster and the line is reached sooner. The screen says which temperature the figure is for.
2. **What are the curve's axes?** Taken as the highest relative humidity of the outlet air at each outlet temperature, with straight lines between the plant's points. The margin is that limit less the outlet humidity, in points of %RH.
3. **What is the curve's range?** Taken as its span of temperatures, ends included. Inside that span, air that's damper than every point of the curve is over the line, and not unknown.
4. **How far apart is too far?** The plant says, with one limit for all sensors. The same limit applies between each reading and the clock.
5. **Where do the readings come from?** Taken to be a file that the plant's logger adds lines to. The airflow is taken to be all the air that enters the dryer, with the weather's moisture in it. Dehumidifiers, direct gas firing and leaks aren't allowed for.

## Rules that must always hold
1. Readings that are too far apart in time, or too old, are never combined into one margin.
2. If I run the suggested feed rate, or any lower one, with the present readings, I'm not over the line. It's rounded down, and one more kg/h would be over.
3. Outside the curve's range, the margin and the feed rate are unknown. The curve is never extended.
4. All the water that enters the dryer leaves it, in the powder or in the outlet air.
5. Time over the line is neither lost nor made up. Time with no margin is counted as unknown, and never as safe.

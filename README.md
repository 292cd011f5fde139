# Milk Dryer Stickiness Watch

Milk is dried by spraying it into hot air, and the powder sticks to the dryer's walls if that air leaves too warm and damp. `stickwatch` is a full-screen terminal program that shows an operator how close the dryer is to that. It follows the feed, airflow and weather readings in a log, works out the outlet air's humidity from the water that enters and leaves, and plots it against the plant's own stickiness curve.

```
 DEMO with made-up readings · Skim milk
 OVER THE LINE   Margin -0.23 %RH
 Highest feed: 9,777 kg/h, with the outlet held at 81.03 °C
╭ Outlet °C against %RH, close up ──────╮╭ Outlet air ─────────────────────────╮
│   │        ⠈⠢⡀░░░░░░░░░░░░░░░░░░░░░░░░││ Humidity             14.71 %RH      │
│ 82┤          ⠘⢄░░░░░░░░░░░░░░░░░░░░░░░││ Sticks above         14.48 %RH      │
│   │        ⢀⢤⡀ ⠱⡀░░░░░░░░░░░░░░░░░░░░░││ Water content         48.2 g/kg     │
│   │        ⠨  ⠉⠂⠈⢢●⢀░░░░░░░░░░░░░░░░░░│╰─────────────────────────────────────╯
│   │         ⠑⡀  ⠈⠂⠑⢄⠂⢄░░░░░░░░░░░░░░░░│╭ Time ───────────────────────────────╮
│ 80┤          ⠈⠂    ⠈⠢⡀⠐⡀░░░░░░░░░░░░░░││ Over the line      0:00:27          │
```

The **margin** is the humidity at which the powder would stick, less the outlet's humidity, so it's negative over the line. The **highest feed** is the highest rate that the present readings allow. The screen also counts the time that's spent over the line, under it and unknown. On the chart, the shaded side is sticky, and rows of `?` are temperatures that the curve doesn't cover.

## Running it
Run these commands from the project's folder. They build the program, write a log with one line for each sensor, and watch it.

    stet build
    now=$(date -u +%FT%TZ)
    for reading in feed,10000 solids,48 airflow,140000 outlet_temperature,80 \
      weather_temperature,20 weather_humidity,50 pressure,1013.25
    do echo "$now,$reading"; done > tmp/readings.csv
    tmp/main sample/plant.json tmp/readings.csv --product "Skim milk"

The top of the screen says:

     UNDER THE LINE   Margin +1.10 %RH
     Highest feed: 11,032 kg/h, with the outlet held at 80.00 °C

After 30 seconds those readings are too old, and the margin is unknown. In a plant, a logger keeps adding new ones. To watch a made-up dryer that keeps moving, run `tmp/main --demo`.

| Key | What it does |
|-|-|
| p | Choose the product, with the arrows and Enter |
| z | Go in close on the point and its trail, or back out |
| t | Try a feed rate: type it and press Enter. Up and down move it by 100, or to the next multiple of `feed_step`, and Esc ends the trial |
| r, then y | Set the times back to zero |
| q | Quit |
| + - w | In the demo only: raise or lower the feed, and cut off the weather station |

## The plant's file
The plant's file is JSON, like [sample/plant.json](sample/plant.json), whose curves are made up.
- `dryer` is the name on the screen.
- `max_gap_seconds` (1 to 86,400) is how far readings may be from each other and from the clock. This page calls it **the gap**.
- Each of the `products` has a `name`, a `powder_moisture` (0 to 15% by mass) and a `curve` of two or more points in order of temperature, which are joined by straight lines. A point gives an outlet `temperature` in °C, and the relative `humidity` above which the powder sticks there. Numbers have two decimal places at most.

These three settings may be left out:
- `warning_margin` is the margin, in points of %RH, below which the screen says "close to the line". It's 1 if it's left out.
- `fixed_heat` is for a dryer whose outlet cools as its feed rises, as in `"fixed_heat": {"feed_temperature": 70, "settle_seconds": 120}`. Both parts are required. The first is from 0 to 100 °C, and the second is a whole number from 0 to 3,600.
- `feed_step` is for a feed pump that's set in steps, as in `"feed_step": 250`. It's a whole number of kg/h from 1 to 10,000.

`"fixed_heat": null` is taken as left out, while a null `feed_step` or `warning_margin` is refused.

## The log
The plant's logger adds lines of `time,sensor,value` to the log. The time is RFC 3339, with its zone. Each sensor has to report at least once in every gap.

| Sensor | Meaning | Range |
|-|-|-|
| `feed` | Concentrate fed, kg/h | 0 to 1,000,000 |
| `solids` | Its total solids, % by mass | 0 to 80 |
| `airflow` | All the air drawn in, with its moisture, kg/h | 1 to 10,000,000 |
| `outlet_temperature` | °C | -50 to 200 |
| `weather_temperature` | At the air intake, °C | -50 to 60 |
| `weather_humidity` | At the air intake, %RH | 0 to 100 |
| `pressure` | Barometric, not corrected to sea level, hPa | 500 to 1,200 |

**The logger may write in batches.** Until the next lines come, the latest readings count. When a line is read after its own time, the times over, under and unknown are corrected at once, as if it had been read on time, so any of them may go down. Each moment is still judged against the product that was chosen then, and nothing before the start or the last reset is counted. Have the logger write at least once in every gap, with each sensor's own lines in order of time, and no more than 4 MiB (about 100,000 lines) at once.

**To rotate the log,** rename it and start a new one.

**To correct a value,** make a corrected copy of the log, and rename that over it. A corrected copy is read from its start, and one that only adds lines is read from where the log had got to.

Batches, rotations and corrections each have [limits](#limits).

## The highest feed, forecasts and trials
**A forecast** gives the outlet and the margin for another feed rate, with the other readings as they are. Without `fixed_heat`, and in the demo, the plant is taken to hold its outlet temperature. With it, the outlet is the temperature T, rounded down to a hundredth, at which this heat is the same as at present:

    T × (1.006 × dry air + 1.86 × water in outlet air + 1.5 × solids + 4.19 × water in powder)
    + 2501 × water in outlet air
    - feed temperature × (1.5 × solids + 4.19 × water in feed)

The forecast's margin is the ordinary one for that rate and T. A rate is safe if T is inside the curve's range and that margin is zero or more. Whenever the real margin is unknown, so are the highest feed and every forecast.

**With fixed heat, less feed isn't always safe,** since it warms the outlet. The screen shows the longest unbroken run of safe whole rates that begins at or below the present feed rounded up, or the lower of two that tie, or "none". With the example's readings, a feed of 9,000 and the `fixed_heat` above, it says:

     Highest feed: 10,457 kg/h at 69.18 °C, lowest 7,053

It adds "(end of curve's range)" if that's what stops the highest.

**With a `feed_step`, every suggested rate is a multiple of it,** with or without fixed heat. The highest is rounded down and the lowest up, and the outlet is the one for the rate shown. With a step of 400, that row is:

     Highest feed: 10,400 kg/h at 69.60 °C, lowest 7,200

If the run has no multiple in it, the screen says "none", and why. The note about the curve's range goes by the run before it's rounded. The feed's readings are taken as they are, and needn't be multiples.

**The dryer is settling** while any feed value that was held in the last `settle_seconds` differs from the present one by more than 2% of the present one. Late lines, and those in the log at the start, count from their own times, and a reset or a change of product doesn't end it. Meanwhile the highest feed and every forecast are unknown, and the margin and the times go on as usual.

**A trial** shows the forecast for any whole rate from 0 to 1,000,000, in a panel of its own, and as `[◆]` on the chart. It follows new readings and a change of product. With a `feed_step`, a typed rate is still tried as it's typed. Up and down go to the next multiple, or leave the rate as it is if there's none in that range.

## Rare cases
**If the program is suspended,** the lines that pile up are counted by their own times once it's continued.

**If a line is dated ahead of the clock** by no more than the gap, it counts from when it's read. Until the clock reaches its time, that sensor's next line replaces it, even if it's older. The same goes after the computer's clock is set back. The new line counts from its own time, but never from before the one that it replaces began to count. Once the clock has reached a reading's time, an older line is ignored, and corrects nothing. It's counted at the foot as skipped, unless the log already held it when it was first read, at the start or as a replacement.

**A line that's more than the gap ahead** is skipped, and counted at the foot of the screen. From when it's read, the margin and the feed rate are unknown until a later line of that sensor is kept, and the reason names the sensor. The later line counts from its own time as usual, so if the two are read together, the skipped one changes neither the margin nor the times.

**A damaged line** is one whose last field but one names a sensor, and that isn't that sensor's own `time,sensor,value` line with a good time. It may have no time zone, or follow zero bytes or a line that was cut short. It's counted at the foot as skipped, and that sensor has no value until its next kept line, just as after a line that's too far ahead.

**If more than 4 MiB of the log is unread,** only the last 4 MiB is read. Each sensor has no value from when the newest line before the part that's passed over began to count, until its own next kept line. That corrects the times as far back as late lines do. A sensor with no kept line in the part that's read leaves the margin unknown, and the reason names it. The foot says that part of the log was passed over, until the times are next reset. A long log that's already there at the first read gives no such notice.

[NOTES.md](NOTES.md) has the smaller rules.

## Limits
**The figures**
- Neither the water balance nor the heat balance has been compared with a real dryer. All the air is taken to have the weather's moisture in it, so dehumidifiers, direct gas firing and leaks aren't allowed for.
- With fixed heat, nothing is suggested if the longest run of safe rates has no multiple of `feed_step` in it, even if a shorter run has one, or the present feed is safe.

**The settling**
- Only a change of feed is waited for. After another change, such as to the heat, don't rely on a forecast until the outlet has caught up.
- A change of feed that the program didn't see isn't waited for. That's one hidden in an unreadable stretch longer than `settle_seconds`, in lines that were passed over, or before the log began. If the feed is 8,000, unreadable for that long, and then 9,000, there's a forecast at once.
- The feed isn't held through a part that's passed over, so the wait runs from the newest line before that part. If the old feed only began to count then, there's no wait.
- A feed meter that's noisy by more than 2% keeps the dryer settling, so the logger should average it.

**Late and misdated lines**
- A late line corrects the times as far back as the gap from the clock. Earlier moments stay as they were counted.
- A wrong date inside a batch can spoil that batch's times. That sensor's later lines may be ignored, or count only from when the batch was read.
- A restart can bring back a line that was dated ahead, and such a feed line can hide the settling at a start.

**Corrections**
- A correction that's made in place, or before the last 4 MiB, may go unread.
- A copy's lines follow the usual rules, so only a sensor's last line can be corrected.
- Deleting a line from the log, or dating it earlier, doesn't withdraw its reading.
- If a sensor's last line is damaged or too far ahead, reading a corrected copy counts the unknown time since then by that sensor's earlier value.

**Lost lines**
- A rotation loses lines that reach the old log after the new one has anything in it, even a header.
- If the log is emptied in place, lines that were written just before may be missed. So is a whole file that comes and goes between two looks at the log.
- Damage that isn't recognized can hide a reading, as when the sensor's name is garbled or a whole line is lost. Then the sensor's old value counts until it's too old.

**The screen**
- The screen is laid out for 80 columns by 24 rows or more. Long names are cut short, and so are the notices at the foot.
- The times aren't saved, so a restart sets them back to zero.
- A slow disk can hold up a key for about a second.

## What's proved
What's proved holds for every input, and not only for the cases in the tests. In short, readings that are too far apart are never combined, the suggested feed has a margin of zero or more by the program's formulas, and the three times add up to the time that was counted.

The proofs start from the lines as they were parsed, the plant's file as it was read, and the time that the clock gave. They don't rule out a crash or a hang. Every margin, rate and forecast also rests on two formulas that are only tested: the saturation pressure, and the water that the weather brings in.

Below, an update is one look at the log and the clock, about four times a second.

**The margin**
- There's a margin exactly when a product is chosen, every sensor's latest reading has a value, those readings are all within the gap of each other and of the time of the last update, and the outlet temperature is inside the curve's range.
- It's the limit less the outlet humidity. The limit is on the straight line between the curve's two nearest points, rounded down.
- The water that leaves in the powder and the air equals the water that enters. The feed brings all that isn't solids, the powder takes what its moisture allows, rounded down, and the outlet air takes the rest.
- The outlet humidity is that air's vapor pressure over the saturation pressure, rounded up.

**The suggested feed, without fixed heat,** before it's rounded to any step
- At that rate, and at every lower one, the margin with the present readings is zero or more. No higher whole rate in the feed's range has such a margin.
- No rate is suggested when there's no margin, or when the air is over the limit with no feed. Otherwise there is one.

**Forecasts, and the suggested feed with fixed heat,** before it's rounded to any step
- A forecast's outlet is the one that the formula above gives, rounded down, or the present one without fixed heat. There's a forecast just when that's inside the curve's range, and its margin is the ordinary one for that rate and outlet.
- A forecast for the present feed is the present outlet and margin.
- Every whole rate from the lowest to the highest is safe, and the next one at either end isn't, or is out of the feed's range.
- That run begins at or below the present feed rounded up, and no other such run is longer, or as long and lower. There's none just when no rate up to there is safe.
- Forecasts are offered just when there's a real margin and the dryer isn't settling, and start from that margin's readings and product.
- The dryer is settling just when the feed has a value, and one that counted in the last `settle_seconds` differs from it by more than 2% of it. Once the clock has been set back, that's only tested.

**The pump's step**
- Every suggested rate is a multiple of the step, and less than one step from the figure without it.
- Without fixed heat, the suggested rate and every lower multiple have a margin of zero or more, and no higher multiple has.
- With fixed heat, the lowest, the highest and every whole rate between them are safe. The step takes the suggestion away just when the run has no multiple in it.
- The next rate up or down for a trial is the nearest multiple that way, or the same rate just when there's none from 0 to 1,000,000. That the arrows ask for it is only tested.
- The step never changes the margin, the trail, the times, the settling or a forecast. Only part of that is proved: the program starts the same with any step, and gives the same forecasts from the same readings, product and settling. That the step has no effect on how the log's lines are taken in is only tested.

**The readings**
- A sensor's new line is kept as its latest reading, unless it's older than that reading, or more than the gap ahead of the clock. A reading that's still ahead of the clock is replaced even by an older line. Every line that's parsed is put to this rule.
- A line that's more than the gap ahead, or is found to be damaged, leaves its sensor with no value, from when it's read until a later line of that sensor counts. Telling which lines are damaged is only tested.
- Once the log's reader reports that a part was passed over, a sensor has a value only from a line that came after that part. The old values end when the newest line before it began to count. That the reader reports it is only tested.
- Taking in the log's lines drops a sensor's value for no other cause, unless the sensor's own line has no usable value.
- A reading that's kept counts from when it was taken or read, whichever came first, but never from before its sensor's last one did. A product counts from the last update before it was chosen. Neither changes an earlier moment's readings or product.

**The times**
- Over, under and unknown add up to the time counted since the start or the last reset, whatever the lines say and whatever the clock does.
- Each moment counts as over or under by the margin from the readings and the product that it had. It's unknown if they give no margin, as when the readings are more than the gap from it or from each other. [src/moments.stet](src/moments.stet) says this in full.
- Each update counts the new moments that way, once each, and corrects those within the gap. Older moments stay as they were counted, and so do those that the clock was set back past.
- If the clock hasn't been set back since the start or the last reset, nothing was passed over, and every line was read within the gap of its own time, the three times are exactly what judging every moment afresh would give.

**The screen**
- The margin's row and the highest feed's row give the proved figures, with the outlet and the lowest rate if there's fixed heat. The verdict is "over the line" just when that margin is negative, and "unknown" just when there's none. The proof covers the text of those two rows, and not how it's drawn.
- Apart from the demo's own keys, no key changes the readings, the times or the trail, except by choosing a product or resetting the times. Which keys do those two things is only tested, so it isn't proved that a trial's keys never do.
- Forecasts start from the same figures whatever rate is being tried.
- The code that runs the screen never touches a file itself. That it keeps going while the log's disk hangs is only tested.

## What's only tested
- Tests check that the humidity is physically right. They compare the vapor pressure with steam tables, and the balance with a textbook version and a case worked by hand.
- Tests cover reading the plant's file, parsing the log, and following it through rotations, corrected copies and backlogs. They check that a batch's lines are taken in order, which lines the foot counts as skipped, and that updates keep coming with the clock's time.
- Tests check that the times are the same wherever a suspension begins.
- The proofs are each about one run. So drawn cases check that a run with late lines ends with the same times as a second run that read them on time, and compare the times with a slow model.
- Tests cover a trial's keys, its panel and its mark. They check that new readings give the same margin, highest feed, trail and times with a trial as without one.
- Tests check that new readings give the same margin, trail, times, settling and forecasts with a step as without one.
- A script checks that keys are answered promptly. With a feed of 600,000 kg/h they took about 1 ms. They took about 0.1 s with the slowest curve that was found, whose 25,001 points zigzag between 0 and 100 %RH.
- Tests cover how the screen is drawn: its colors, whether it says "under" or "close to" the line, the panels and their rounding of the times, the reason for an unknown margin or feed, the note that the curve's range stops the feed, the notices at the foot, the chart, the trail and the keys.

## What's checked at run time
- The ranges of the readings and the order of a curve's points are checked as they're read.
- The two formulas that use floats check that their results are in range. They'd panic if not, and tests try every temperature and the dampest weather.

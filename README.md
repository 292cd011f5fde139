# Milk Dryer Stickiness Watch

`stickwatch` is a full-screen terminal display for a spray dryer. It follows the feed, airflow and weather readings in a log, balances the water that enters and leaves, and plots the outlet air against the plant's own stickiness curve. Operators see their margin, the time spent over the line and the highest feed rate that the present readings allow.

```
 DEMO with made-up readings · Skim milk
 OVER THE LINE   Margin -0.23 %RH
 Highest feed: 9,777 kg/h, with the outlet held at 81.03 °C
╭ Outlet °C against %RH, close up ──────╮╭ Outlet air ─────────────────────────╮
│   │        ⠈⠢⡀░░░░░░░░░░░░░░░░░░░░░░░░││ Humidity             14.71 %RH      │
│ 82┤          ⠘⢄░░░░░░░░░░░░░░░░░░░░░░░││ Sticks above         14.48 %RH      │
│   │        ⢀⢤⡀ ⠱⡀░░░░░░░░░░░░░░░░░░░░░││ Water content         48.2 g/kg     │
│   │        ⠨  ⠉⠂⠈⢢●⢀░░░░░░░░░░░░░░░░░░│╰─────────────────────────────────────╯
│   │         ⠑⡀  ⠈⠂⠑⢄⠂⢄░░░░░░░░░░░░░░░░│╭ Time ───────────────────────────────╮
│ 80┤          ⠈⠂    ⠈⠢⡀⠐⡀░░░░░░░░░░░░░░││ Over the line      0:00:27          │
```

The shaded side is sticky, and rows of `?` are temperatures that the curve doesn't cover. The screen is laid out for 80 by 24 or more.

## Running it

    stet build
    tmp/main --demo
    tmp/main sample/plant.json readings.csv --product "Skim milk"

| Key | What it does |
|-|-|
| p | Choose the product, with the arrows and Enter |
| z | Go in close on the point and its trail, or back out |
| r, then y | Set the times back to zero |
| q | Quit |
| + - w | In the demo only: raise or lower the feed, and cut off the weather station |

**The plant's file** is JSON, like [sample/plant.json](sample/plant.json), whose curves are made up.
- `dryer` is the name on the screen.
- `max_gap_seconds` (1 to 86,400) is how far readings may be from each other and from the clock.
- `warning_margin` (1 if it's left out) is the margin, in points of %RH, below which the screen says "close to the line".
- Each of the `products` has a `name`, a `powder_moisture` (0 to 15% by mass) and a `curve` of two or more points in order of temperature. A point gives an outlet `temperature` in °C, and the relative `humidity` above which the powder sticks there. Numbers have two decimal places at most.

**The log** is a file that the plant's logger adds lines of `time,sensor,value` to. The time is RFC 3339, with its zone. Each sensor has to report at least once in every `max_gap_seconds`.

| Sensor | Meaning | Range |
|-|-|-|
| `feed` | Concentrate fed, kg/h | 0 to 1,000,000 |
| `solids` | Its total solids, % by mass | 0 to 80 |
| `airflow` | All the air drawn in, with its moisture, kg/h | 1 to 10,000,000 |
| `outlet_temperature` | °C | -50 to 200 |
| `weather_temperature` | At the air intake, °C | -50 to 60 |
| `weather_humidity` | At the air intake, %RH | 0 to 100 |
| `pressure` | Barometric, not corrected to sea level, hPa | 500 to 1,200 |

With the last command above running, this gives a margin of +1.10 %RH for 30 seconds:

    now=$(date -u +%FT%TZ)
    for reading in feed,10000 solids,48 airflow,140000 outlet_temperature,80 \
      weather_temperature,20 weather_humidity,50 pressure,1013.25
    do echo "$now,$reading"; done >> readings.csv

**The logger may write in batches.** Until the next lines come, the latest readings count. When a line is read after its own time, the times over, under and unknown are corrected at once, as if it had been read on time, so any of them may go down. Each moment is still judged against the product that was chosen then, and nothing before the start or the last reset is counted.

Correction reaches back `max_gap_seconds` from the clock, and no further: earlier moments stay as they were counted. So have the logger write at least that often, with each sensor's own lines in order of time, and no more than 4 MiB (about 100,000 lines) at once.

[NOTES.md](NOTES.md) has the assumptions that a plant should check, and the smaller rules.

## What's proved
- There's a margin exactly when a product is chosen, every sensor's held reading has a value, those readings are all within the gap of each other and of the time of the last update, and the outlet temperature is inside the curve's range.
- The limit is on the straight line between the curve's two nearest points, rounded down. Air that's damper than the limit never has a safe margin.
- At the suggested feed rate, and at every lower one, the calculated humidity is within the limit. One more kg/h is over it, unless the suggestion is the top of the feed's range. No rate is suggested just when the air is over the limit with no feed.
- The water that leaves in the powder and the air equals the water that enters.
- Over, under and unknown add up to the time counted since the start or the last reset, however they're corrected.
- Each stretch of time, corrected or not, is counted as over or under the line while its readings give a margin that says so, and otherwise as unknown. Readings that are too far apart give none. With no new lines, the latest readings and the present product count.

## What's only tested
- That the humidity is physically right. The vapor pressure is compared with steam tables, and the balance with a textbook version and a case worked by hand. It hasn't been compared with a real dryer.
- Reading the plant's file, following and parsing the log, and choosing each sensor's latest reading.
- Which readings and which product each moment gets when new lines come in, and how far back a correction reaches. Drawn cases are compared with a slow model, and with the same lines read on time.
- The screen, including that it shows the proved figures and keeps them up to date, and the chart and the keys.

The ranges of the readings and the order of a curve's points are checked at run time, as they're read.

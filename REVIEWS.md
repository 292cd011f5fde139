# Reviews

## 2027-01-07, of 2ec3f53
One bug was found. Everything here was seen in the built program, on a terminal. Unless it says otherwise, the plant is the sample one, the product is Skim milk, and the readings are README.md's, which give +1.10.

### Bug: the screen stays green after the log is replaced by a corrected copy
**Input.** With `tmp/main sample/plant.json readings.csv --product "Skim milk"` running:

    now=$(date -u +%FT%TZ)
    echo "$now,solids,48" > readings.csv
    for i in $(seq 30); do
      for reading in feed,10000 airflow,140000 outlet_temperature,80 \
        weather_temperature,20 weather_humidity,50 pressure,1013.25
      do echo "$now,$reading"; done
    done >> readings.csv
    sleep 1
    sed s/solids,48/solids,40/ readings.csv > new.csv; mv new.csv readings.csv

A plant could meet this with a long gap, when a lab's mistyped solids are put right.

**The right answer** is over the line at -0.68, with a highest feed of 9,456. NOTES.md says that a log that's replaced is read from its start, and that the later of a sensor's two lines with one time wins. A second program that's started on the new file gives those figures.

**What it did.** Twenty seconds later it still showed "UNDER THE LINE", +1.10 and a highest feed of 11,032. All of that time was counted as under, and the foot said nothing. It did the same with a gap of an hour and new lines still coming from the other sensors. It gives the right answer if the correction is written as `40.0`, or if only 5 sets follow the solids.

### For the owner to decide
These follow the written rules, or are gaps that README.md or NOTES.md names, but each could mislead an operator. The worst come first.

1. **A line that's cut short swallows the next one, with no notice.** The logger stopped at `…,pressure,10`, with no line break, and then wrote a whole set that began with a feed of 12,000. That's -1.03. The screen stayed at +1.10, with no line counted as skipped. Should a garbled value be counted at the foot?
2. **A restart can bring back a line that was dated ahead.** With a gap of an hour, solids of 48 were dated 3 s ahead, and solids of 40 followed with the true time. The screen showed -0.68. A program that was started on that log after those 3 s showed +1.10. README.md warns only that a wrong date can spoil the times.
3. **`"fixed_heat": null` is taken as no fixed heat,** though a null `feed_step` is refused. At a feed of 9,000 it suggests 11,032 in place of 10,457. Should it be refused too?
4. **Two everyday events skip the settling,** under the limit that's already settled.
   - A stopped pump's meter read -0.3, which is out of range, and then 9,000. There was a highest feed at once. From a reading of 0, the dryer was settling.
   - The feed rose from 9,000 to 10,457, the log was rotated, and the program was started again. With the outlet still at 80 °C, it at once suggested 11,098.
5. **A rotation loses lines if the new log starts with a header.** A feed of 12,000 that was then flushed to the renamed log was never read, and the screen stayed at +1.10. NOTES.md doesn't list this among the ways to lose lines. Emptying the log in place lost the same line, as README.md warns.
6. **A line with a bad time leaves the old value trusted.** After a set with a feed of 12,000 and no time zone, the foot counted 7 skipped lines, but the screen stayed at +1.10. A line that's too far ahead would have made it unknown.
7. **Long product names can look the same.** "Infant formula stage 1, lactose-reduced, recipe 2026" and "… 2027" are two identical rows in the list, so the wrong curve could be chosen.
8. **The highest feed can be "none" while the pump runs at a safe setting.** This is NOTES.md's open question. Take README.md's fixed heat, a step of 1,000, a feed of 10,000, an outlet of 72.54, and the curve (71, 22), (73, 20), (73.5, 15), (74, 20), (79, 16), (80, 10). The margin is +1.52, but the longest run is 9,069 to 9,832.
9. **The notice that part of the log was passed over is cut off even at 80 columns.** After 1,000 lines with a bad time, all that's left of it is "Pass…".

### What else was tried, with nothing found
- **The step:** the ticket's eight cases, and other wrong ways to write `feed_step`.
- **The figures:** 200 drawn dryers, with and without fixed heat, and with steps from 1 to 10,000. A separate model that judged each rate up to 60,000 gave the same margin and suggestion for them all, once it rounded the weather's water up as the program does.
- **The log's text:** a byte order mark, CRLF, UTF-16, quotes, zones, the years 0 and 9999, odd numbers, comments and the same lines twice.
- **The log's file:** an ordinary rotation, a link that's repointed or loops, a pipe, a device, the plant's file as the log, the program piped into itself, and a suspension.
- **The screen:** a trial on top of a trial or under a dialog, a rate of 300 digits, control characters in a name, sizes from 1 by 1 to 300 by 100, and the ends of the readings' ranges. With a feed of 1,000,000 and an outlet that barely moves with it, a key took 0.06 s at most.

A disk that hangs and a change of the computer's clock weren't tried.

# Reviews

## 2027-01-07, of 2ec3f53
One bug was found. Everything here was seen in the built program, on a terminal. Unless it says otherwise, the plant is the sample one, the product is Skim milk, and the readings are README.md's, which give +1.10.

### Bug: the screen stays green after the log is replaced by a corrected copy
**Input.** With `tmp/main sample/plant.json readings.csv --product "Skim milk"` running:

    now=$(date -u +%FT%TZ)
    echo "$now,solids,48" > readings.csv
    for i in $(seq 30); do
      for reading in feed,10000 airflow,140000 outlet_temperature,80 \
        weather_temperature,20 weather_humidity,50 pressure,1013.25
      do echo "$now,$reading"; done
    done >> readings.csv
    sleep 1
    sed s/solids,48/solids,40/ readings.csv > new.csv; mv new.csv readings.csv

A plant could meet this with a long gap, when a lab's mistyped solids are put right.

**The right answer** is over the line at -0.68, with a highest feed of 9,456. NOTES.md says that a log that's replaced is read from its start, and that the later of a sensor's two lines with one time wins. A second program that's started on the new file gives those figures.

**What it did.** Twenty seconds later it still showed "UNDER THE LINE", +1.10 and a highest feed of 11,032. All of that time was counted as under, and the foot said nothing. It did the same with a gap of an hour and new lines still coming from the other sensors. It gives the right answer if the correction is written as `40.0`, or if only 5 sets follow the solids.

### For the owner to decide
These follow the written rules, or are gaps that README.md or NOTES.md names, but each could mislead an operator. The worst come first.

1. **A line that's cut short swallows the next one, with no notice.** The logger stopped at `…,pressure,10`, with no line break, and then wrote a whole set that began with a feed of 12,000. That's -1.03. The screen stayed at +1.10, with no line counted as skipped. Should a garbled value be counted at the foot?
2. **A restart can bring back a line that was dated ahead.** With a gap of an hour, solids of 48 were dated 3 s ahead, and solids of 40 followed with the true time. The screen showed -0.68. A program that was started on that log after those 3 s showed +1.10. README.md warns only that a wrong date can spoil the times.
3. **`"fixed_heat": null` is taken as no fixed heat,** though a null `feed_step` is refused. At a feed of 9,000 it suggests 11,032 in place of 10,457. Should it be refused too?
4. **Two everyday events skip the settling,** under the limit that's already settled.
   - A stopped pump's meter read -0.3, which is out of range, and then 9,000. There was a highest feed at once. From a reading of 0, the dryer was settling.
   - The feed rose from 9,000 to 10,457, the log was rotated, and the program was started again. With the outlet still at 80 °C, it at once suggested 11,098.
5. **A rotation loses lines if the new log starts with a header.** A feed of 12,000 that was then flushed to the renamed log was never read, and the screen stayed at +1.10. NOTES.md doesn't list this among the ways to lose lines. Emptying the log in place lost the same line, as README.md warns.
6. **A line with a bad time leaves the old value trusted.** After a set with a feed of 12,000 and no time zone, the foot counted 7 skipped lines, but the screen stayed at +1.10. A line that's too far ahead would have made it unknown.
7. **Long product names can look the same.** "Infant formula stage 1, lactose-reduced, recipe 2026" and "… 2027" are two identical rows in the list, so the wrong curve could be chosen.
8. **The highest feed can be "none" while the pump runs at a safe setting.** This is NOTES.md's open question. Take README.md's fixed heat, a step of 1,000, a feed of 10,000, an outlet of 72.54, and the curve (71, 22), (73, 20), (73.5, 15), (74, 20), (79, 16), (80, 10). The margin is +1.52, but the longest run is 9,069 to 9,832.
9. **The notice that part of the log was passed over is cut off even at 80 columns.** After 1,000 lines with a bad time, all that's left of it is "Pass…".

### What else was tried, with nothing found
- **The step:** the ticket's eight cases, and other wrong ways to write `feed_step`.
- **The figures:** 200 drawn dryers, with and without fixed heat, and with steps from 1 to 10,000. A separate model that judged each rate up to 60,000 gave the same margin and suggestion for them all, once it rounded the weather's water up as the program does.
- **The log's text:** a byte order mark, CRLF, UTF-16, quotes, zones, the years 0 and 9999, odd numbers, comments and the same lines twice.
- **The log's file:** an ordinary rotation, a link that's repointed or loops, a pipe, a device, the plant's file as the log, the program piped into itself, and a suspension.
- **The screen:** a trial on top of a trial or under a dialog, a rate of 300 digits, control characters in a name, sizes from 1 by 1 to 300 by 100, and the ends of the readings' ranges. With a feed of 1,000,000 and an outlet that barely moves with it, a key took 0.06 s at most.

A disk that hangs and a change of the computer's clock weren't tried.

## 2027-01-07, of fc0871d
This second review looked where the first didn't. One rare bug was found, which spoils the times and not the margin. The code hasn't changed, so the bug above is still open. Everything was seen in the built program, on a terminal, with the same plant and readings as above. A tracer shifted the program's clock, or delayed its calls on the log, where a case needed that.

### Bug: a suspension that begins during a read loses time over the line
**Input.** Run `tmp/main sample/plant.json readings.csv --product "Skim milk"` with README.md's readings in the log. Stop it just as it looks at the log, by giving its process id to this script:

    import ctypes, os, signal, sys
    libc = ctypes.CDLL(None); fd = libc.inotify_init()
    libc.inotify_add_watch(fd, b"readings.csv", 0x20); os.read(fd, 999)  # waits for an open
    os.kill(int(sys.argv[1]), signal.SIGSTOP)

Log a set each second for two minutes with a feed of 12,000, which is -1.03. Then log one with 10,000, and send SIGCONT.

**The right answer** is 0:02:00 over the line, and none unknown. NOTES.md says that lines which piled up during a suspension are counted by their own times, however long ago that was. The disk was healthy, and the same stop between two looks gives those times.

**What it did.** In three runs of four it counted 0:00:30 over and 0:01:02 unknown, and took the rest as under the line. The foot said for a moment that the disk wasn't answering, and then nothing.

It takes bad luck. With a gap of 2 s and 5 ms added to each call on the log, as on a network share, 2 of 15 stops at random moments did it. None of 5 did on a local disk, and none of 10 by Ctrl-Z, even with 20 ms added. A paused virtual machine or a sleeping computer might meet it, but neither was tried.

### For the owner to decide
These follow the written rules, or are gaps that README.md or NOTES.md names. The worst come first.

1. **Time that was passed over can count as under the line.** With a gap of a day, the program was held up for 8 hours, while a set with a feed of 12,000 was logged each second. It showed 3:42:40 over, 4:17:23 under and none unknown, though the log was over the line throughout. The foot did say that a part was passed over. Should that part be unknown?
2. **Lines are ignored with no notice after the logger's clock steps back.** With a gap of an hour, it went back ten minutes, and logged a feed of 12,000. The screen stayed at +1.10, and only the readings' ages showed anything. By the rule, that lasts the whole ten minutes. Should ignored lines be counted at the foot?
3. **A feed line that's dated ahead can hide the settling at a start.** Take README.md's fixed heat and a gap of an hour. The log had a feed of 10,457, one more such line dated 15 minutes ahead, ten minutes of 9,000, and 10,457 again 2 s before the start. The screen at once suggested 11,098. Without the misdated line, it was settling. README.md doesn't list this among the settling's limits.
4. **Deleting a wrong line from the log doesn't withdraw it.** Solids of 40 were followed by a mistaken 48, and the log was replaced by a copy without that line. The screen stayed at +1.10, while a second program on the same file showed -0.68. Unlike the first review's bug, this follows the rule that an older line is ignored.
5. **Emptying the log in place also loses the next line, if the logger keeps its position.** The file then begins with zero bytes. A feed of 12,000 was counted as skipped for its time, and the screen stayed at +1.10. README.md warns only of lines written just before.
6. **Keys can take about a second,** where README.md's slowest case is 0.1 s.
   - With 60 ms added to each call on the log, they took 1.0 to 1.4 s, with no notice.
   - With a gap of a day, 23 hours of ten sets a second, and the morning's solids line repeated with each set, they took 0.6 to 1.0 s. It used a whole core and 410 MB. At one set a second, they took 0.03 s at most.
7. **Long text can push out what matters at 80 columns.** A dryer's name of 84 characters hides the product altogether. A log's path of 74 characters hides why it can't be read.

### What else was tried, with nothing found
- **The clock:** set back by 10 s, by an hour and to 1970, and forward by 100 s and by ten years, with the dryer settling.
- **The disk:** a read that hung for 12 s and recovered, and up to 400 ms added to every call.
- **The log's path:** its folder renamed, removed, made later or reached by a link that's repointed, chains of links, a dangling link, and a file that becomes a link.
- **The plant's file and the arguments:** repeated keys, nulls, exponents, huge numbers, a byte order mark, deep nesting, text after the end, a pipe, and missing or swapped arguments.
- **The screen:** 24,000 drawn keys and pastes, with resizes, drawn curves and readings at the ends of their ranges. Also the chart's point near the line and the curve's ends, and closing the terminal.

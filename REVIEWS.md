# Reviews

## 2027-01-07, of d3263bb
I read the code and its claims, ran `stet test --for 2m`, and tried the built program on made-up downloads:
- Days that start at midnight, 06:10 and 06:30, a collar fitted in the evening, part days, a heat across midnight, and a routine that moves by an hour.
- Clocks that are stuck, coarse or a day ahead, a dead sensor, blank files, the same records twice, and a record of every length from 1 to 27 at the start, middle and end of a file.
- Links, pipes, odd and non-UTF-8 names, seven values of TZ, a failed save, full output, 200 kills and four runs at once. No history was lost.
- 5,000 cows of an hour each (2.5 s), 100 records a second, and a year in one file of 1.8 GB (5 s).

### Bugs, both since fixed
1. **A cow in heat, with too few baseline days, is cleared.** Fit her collar at 21:00 on 1 January, and download at each midnight. On the 8th she walks 840 more steps an hour from 02:00 to 10:00. Those hours, and all others before 21:00, have 6 baseline days, so by SPEC.md she's not yet assessable. The program printed "No sign of heat", with "3 hours assessed, 60 steps an hour against her usual 60". It does the same to a settled cow whose collar lately stopped at 03:00 on four days.
2. **A whole day's recording is called too short.** Download every day at 06:10, or at any time that isn't on the hour. The first download has no earlier day, so it should give "0 of 7 baseline days", and the seventh "6 of 7". The program gave "1 of 7" for the first, and for the seventh "Not assessed: too few hours were recorded", which points to a broken collar.

### For the owner to decide, all since decided
The owner had 1, 2, 3, 5, 6 and 8 mended, and kept 4, 7 and 9 as rules. NOTES.md has what holds today.

At the time, each followed the rules as they were written, and each could hurt. All of them exited with 0, but for the last.
1. **A dead sensor looks like a calm cow.** Readings of zero, with the clock running, gave "No sign of heat", at 0 steps an hour. After six such days, an ordinary day was flagged from 04:00 to 21:00, "against her usual 0". A collar that has fallen off should do the same.
2. **An old file looks like today's.** Yesterday's file, read again, gave "No sign of heat". That line has no date.
3. **A heat that has just begun isn't mentioned.** One that began two hours before the download gave "No sign of heat". The next day's run flagged it, 16 hours after it had ended.
4. **Three hours are enough to clear her.** A collar that stopped at 03:00 gave "No sign of heat", with "3 hours assessed".
5. **A stuck clock hides a heat, or makes one.** Stuck through most of a heat, it gave "No sign of heat", at 1175 steps an hour against her usual 165. Stuck just after two busy hours, it made a third, and she was flagged.
6. **Records that a file has twice are twice the recorded time.** The pace stays right, but three busy hours of 11 minutes each were flagged, though an hour needs 20. A corrected download can't replace such hours, since it seems to have recorded less.
7. **Downloads within one hour aren't added up.** With one every 15 minutes, no hour ever counts.
8. **A file with no recorded time isn't a fault.** She's "Not assessed", but a script that watches the exit code won't know.
9. **A wrong length near a file's end is blamed on the next record.** If the last record is too long, or the one before it has 8 to 13 bytes, the only offset given is 14 too high.

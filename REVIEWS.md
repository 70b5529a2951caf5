# Reviews

## 2027-01-07, of d3263bb
I read the code and its claims, ran `stet test --for 2m`, and tried the built program on made-up downloads:
- Days that start at midnight, 06:10 and 06:30, a collar fitted in the evening, part days, a heat across midnight, and a routine that moves by an hour.
- Clocks that are stuck, coarse or a day ahead, a dead sensor, blank files, the same records twice, and a record of every length from 1 to 27 at the start, middle and end of a file.
- Links, pipes, odd and non-UTF-8 names, seven values of TZ, a failed save, full output, 200 kills and four runs at once. No history was lost.
- 5,000 cows of an hour each (2.5 s), 100 records a second, and a year in one file of 1.8 GB (5 s).

### Bugs, both since fixed
1. **A cow in heat, with too few baseline days, is cleared.** Fit her collar at 21:00 on 1 January, and download at each midnight. On the 8th she walks 840 more steps an hour from 02:00 to 10:00. Those hours, and all others before 21:00, have 6 baseline days, so by SPEC.md she's not yet assessable. The program printed "No sign of heat", with "3 hours assessed, 60 steps an hour against her usual 60". It does the same to a settled cow whose collar lately stopped at 03:00 on four days.
2. **A whole day's recording is called too short.** Download every day at 06:10, or at any time that isn't on the hour. The first download has no earlier day, so it should give "0 of 7 baseline days", and the seventh "6 of 7". The program gave "1 of 7" for the first, and for the seventh "Not assessed: too few hours were recorded", which points to a broken collar.

### For the owner to decide, all since decided
The owner had 1, 2, 3, 5, 6 and 8 mended, and kept 4, 7 and 9 as rules. NOTES.md has what holds today.

At the time, each followed the rules as they were written, and each could hurt. All of them exited with 0, but for the last.
1. **A dead sensor looks like a calm cow.** Readings of zero, with the clock running, gave "No sign of heat", at 0 steps an hour. After six such days, an ordinary day was flagged from 04:00 to 21:00, "against her usual 0". A collar that has fallen off should do the same.
2. **An old file looks like today's.** Yesterday's file, read again, gave "No sign of heat". That line has no date.
3. **A heat that has just begun isn't mentioned.** One that began two hours before the download gave "No sign of heat". The next day's run flagged it, 16 hours after it had ended.
4. **Three hours are enough to clear her.** A collar that stopped at 03:00 gave "No sign of heat", with "3 hours assessed".
5. **A stuck clock hides a heat, or makes one.** Stuck through most of a heat, it gave "No sign of heat", at 1175 steps an hour against her usual 165. Stuck just after two busy hours, it made a third, and she was flagged.
6. **Records that a file has twice are twice the recorded time.** The pace stays right, but three busy hours of 11 minutes each were flagged, though an hour needs 20. A corrected download can't replace such hours, since it seems to have recorded less.
7. **Downloads within one hour aren't added up.** With one every 15 minutes, no hour ever counts.
8. **A file with no recorded time isn't a fault.** She's "Not assessed", but a script that watches the exit code won't know.
9. **A wrong length near a file's end is blamed on the next record.** If the last record is too long, or the one before it has 8 to 13 bytes, the only offset given is 14 too high.

## 2027-01-07, of a3a1798
**I found no bug.** I read the code and its claims, and tried the built program on made-up downloads:
- 10,640 runs against a separate model of the written rules, with diaries, padded numbers, still stretches, overlapping downloads and nine time zones, most across a clock change. Every report and exit code agreed.
- Odd diary lines, dates, encodings and `--now` times, the edges of the wait and of the time to inseminate, the years 1970 and 9998, and a diary behind a link or a pipe.
- A history cut at every length, with flipped bits, behind a link, and given as a download. Also a download rewritten while it's read, 150 kills and eight runs at once. No history was lost.
- Known steps at 0.5 to 2 a second. They're counted within 1%, but 14% were missed when the collar flipped by 70 degrees every 7 s.
- 500 cows with three years of history and a diary: 2 s, or 21 s with `--window 365`. One year-long file in which every hour of the last five months was raised took 99 s with `--window 365`, and 1 s with 60. I don't count that, since no real cow should walk so.

### For the owner to decide
Each follows the rules as they're written, and each could hurt. She usually walks 200 steps an hour, and 900 in heat. The day is 2027-01-08, and the exit code is 0 unless it's given.
1. **A pregnant cow can be told to inseminate, if her `in-calf` line is passed over.** With `2026-09-01 calved 412` in the diary, each of these gave "inseminate now":
   - `2026-12-01 in-calf 412 # vet`, or `412, 413`, or a tab or no-break space after the space before `412`. That's taken for another cow, who's listed as missing, with exit code 1. But one sold cow that's still in the diary gives that code on every run, so it's easy to miss.
   - `--diary vet.txt --diary farm.txt`, with the line in the first. Only the last is read, and nothing says so.
   - The line follows a comment that ends with a bare CR, and so is part of it.
   - Two cows with the files 0412.bin and 412.bin, and a later `empty` for the other one. That's the open question in NOTES.md.
2. **A gap in the recording moves the time to inseminate, with no warning.** In heat from 02:00 to 18:00, she's "too late" at 22:00. With 02:00 to 12:00 not recorded, she got "inseminate now, until 2027-01-09 06:00". With 06:00 to 13:00 not recorded, it was until 07:00.
3. **The next download can clear her while it's time to inseminate.** In heat from 01:00 to 05:00, she got "inseminate 2027-01-08 07:00 to 19:00" at 06:00. The download at 12:00 gave just "No sign of heat".
4. **An earlier run hides a heat that has just begun.** Raised from 01:00 to 04:00, and again from 22:00 to the download at midnight, she got only the first run and "too late". Without that run she'd be worth watching.
5. **The right file can't always undo a wrong one.** I read a calm cow's file under her name, and then her own, which had 2 s less in each hour. Her eight hours of heat gave "No sign of heat", at 200 steps an hour. Keeping the fuller hour is settled, but nothing says that her file's hours weren't used.
6. **A dead collar that also drops out is cleared.** A day without a step, with every sixth hour not recorded, gave "No sign of heat", with "20 hours assessed" at 0 steps an hour. So did four-hour downloads, which is settled.
7. **One bad timestamp loses the rest of the day.** A record of zeros at 03:00 hid a heat from 04:00 to 12:00. She was under "No sign of heat", though with "part of her file couldn't be used" and exit code 1.
8. **If her collar's padding changes, her baseline starts again.** In heat, with 00412.bin in place of 0412.bin, she had "0 of 7 baseline days", though the diary takes both for one cow.

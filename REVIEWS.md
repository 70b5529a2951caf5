# Reviews

## 2027-01-07, of d3263bb
I read the code and its claims, ran `stet test --for 2m`, and tried the built program on made-up downloads:
- Days that start at midnight, 06:10 and 06:30, a collar fitted in the evening, part days, a heat across midnight, and a routine that moves by an hour.
- Clocks that are stuck, coarse or a day ahead, a dead sensor, blank files, the same records twice, and a record of every length from 1 to 27 at the start, middle and end of a file.
- Links, pipes, odd and non-UTF-8 names, seven values of TZ, a failed save, full output, 200 kills and four runs at once. No history was lost.
- 5,000 cows of an hour each (2.5 s), 100 records a second, and a year in one file of 1.8 GB (5 s).

### Bugs, both since fixed
1. **A cow in heat, with too few baseline days, is cleared.** Fit her collar at 21:00 on 1 January, and download at each midnight. On the 8th she walks 840 more steps an hour from 02:00 to 10:00. Those hours, and all others before 21:00, have 6 baseline days, so by SPEC.md she's not yet assessable. The program printed "No sign of heat", with "3 hours assessed, 60 steps an hour against her usual 60". It does the same to a settled cow whose collar lately stopped at 03:00 on four days.
2. **A whole day's recording is called too short.** Download every day at 06:10, or at any time that isn't on the hour. The first download has no earlier day, so it should give "0 of 7 baseline days", and the seventh "6 of 7". The program gave "1 of 7" for the first, and for the seventh "Not assessed: too few hours were recorded", which points to a broken collar.

### For the owner to decide, all since decided
The owner had 1, 2, 3, 5, 6 and 8 mended, and kept 4, 7 and 9 as rules. NOTES.md has what holds today.

At the time, each followed the rules as they were written, and each could hurt. All of them exited with 0, but for the last.
1. **A dead sensor looks like a calm cow.** Readings of zero, with the clock running, gave "No sign of heat", at 0 steps an hour. After six such days, an ordinary day was flagged from 04:00 to 21:00, "against her usual 0". A collar that has fallen off should do the same.
2. **An old file looks like today's.** Yesterday's file, read again, gave "No sign of heat". That line has no date.
3. **A heat that has just begun isn't mentioned.** One that began two hours before the download gave "No sign of heat". The next day's run flagged it, 16 hours after it had ended.
4. **Three hours are enough to clear her.** A collar that stopped at 03:00 gave "No sign of heat", with "3 hours assessed".
5. **A stuck clock hides a heat, or makes one.** Stuck through most of a heat, it gave "No sign of heat", at 1175 steps an hour against her usual 165. Stuck just after two busy hours, it made a third, and she was flagged.
6. **Records that a file has twice are twice the recorded time.** The pace stays right, but three busy hours of 11 minutes each were flagged, though an hour needs 20. A corrected download can't replace such hours, since it seems to have recorded less.
7. **Downloads within one hour aren't added up.** With one every 15 minutes, no hour ever counts.
8. **A file with no recorded time isn't a fault.** She's "Not assessed", but a script that watches the exit code won't know.
9. **A wrong length near a file's end is blamed on the next record.** If the last record is too long, or the one before it has 8 to 13 bytes, the only offset given is 14 too high.

## 2027-01-07, of a3a1798
**I found no bug.** I read the code and its claims, and tried the built program on made-up downloads:
- 10,640 runs against a separate model of the written rules, with diaries, padded numbers, still stretches, overlapping downloads and nine time zones, most across a clock change. Every report and exit code agreed.
- Odd diary lines, dates, encodings and `--now` times, the edges of the wait and of the time to inseminate, the years 1970 and 9998, and a diary behind a link or a pipe.
- A history cut at every length, with flipped bits, behind a link, and given as a download. Also a download rewritten while it's read, 150 kills and eight runs at once. No history was lost.
- Known steps at 0.5 to 2 a second. They're counted within 1%, but 14% were missed when the collar flipped by 70 degrees every 7 s.
- 500 cows with three years of history and a diary: 2 s, or 21 s with `--window 365`. One year-long file in which every hour of the last five months was raised took 99 s with `--window 365`, and 1 s with 60. I don't count that, since no real cow should walk so.

### For the owner to decide, all since decided
The owner had 1 and 3 mended, and kept the rest as rules.

At the time, each followed the rules as they were written, and each could hurt. She usually walks 200 steps an hour, and 900 in heat. The day is 2027-01-08, and the exit code is 0 unless it's given.
1. **A pregnant cow can be told to inseminate, if her `in-calf` line is passed over.** With `2026-09-01 calved 412` in the diary, each of these gave "inseminate now":
   - `2026-12-01 in-calf 412 # vet`, or `412, 413`, or a tab or no-break space after the space before `412`. That's taken for another cow, who's listed as missing, with exit code 1. But one sold cow that's still in the diary gives that code on every run, so it's easy to miss.
   - `--diary vet.txt --diary farm.txt`, with the line in the first. Only the last is read, and nothing says so.
   - The line follows a comment that ends with a bare CR, and so is part of it.
   - Two cows with the files 0412.bin and 412.bin, and a later `empty` for the other one. That's the open question in NOTES.md.
2. **A gap in the recording moves the time to inseminate, with no warning.** In heat from 02:00 to 18:00, she's "too late" at 22:00. With 02:00 to 12:00 not recorded, she got "inseminate now, until 2027-01-09 06:00". With 06:00 to 13:00 not recorded, it was until 07:00.
3. **The next download can clear her while it's time to inseminate.** In heat from 01:00 to 05:00, she got "inseminate 2027-01-08 07:00 to 19:00" at 06:00. The download at 12:00 gave just "No sign of heat".
4. **An earlier run hides a heat that has just begun.** Raised from 01:00 to 04:00, and again from 22:00 to the download at midnight, she got only the first run and "too late". Without that run she'd be worth watching.
5. **The right file can't always undo a wrong one.** I read a calm cow's file under her name, and then her own, which had 2 s less in each hour. Her eight hours of heat gave "No sign of heat", at 200 steps an hour. Keeping the fuller hour is settled, but nothing says that her file's hours weren't used.
6. **A dead collar that also drops out is cleared.** A day without a step, with every sixth hour not recorded, gave "No sign of heat", with "20 hours assessed" at 0 steps an hour. So did four-hour downloads, which is settled.
7. **One bad timestamp loses the rest of the day.** A record of zeros at 03:00 hid a heat from 04:00 to 12:00. She was under "No sign of heat", though with "part of her file couldn't be used" and exit code 1.
8. **If her collar's padding changes, her baseline starts again.** In heat, with 00412.bin in place of 0412.bin, she had "0 of 7 baseline days", though the diary takes both for one cow.

## 2027-01-07, of 700fda7
**I found no bug.** I read the code and its claims, ran `stet test --for 2m`, and tried the built program where the last review hadn't:
- About 19,000 runs in 598 named time zones, around the clock changes of 2027 and 2040, against Python's zones. Every time, piece of advice and refused `--now` agreed. Five values of TZ that it can't use were refused, and not taken for UTC.
- 300 noisy files at 4 to 50 records a second, with jitter, gaps, random bits and subnormal readings, against a separate filter. Every pace agreed. Known steps are counted within 1% at 10 to 100 records a second with 0.03 g of noise. With 0.05 g, it counts 2% too many at 10 a second, and 50% at 100.
- Closed standard streams, low limits on open files and file size, names of up to 255 bytes or with special characters, odd ways to write the history folder, and a history that's a link or has a hard link. No history was lost.
- A 4.5 GB file at 100 records a second (14 s and 4.5 GB of memory, with the right offset past 4 GiB), and 20 years of history (0.1 s).
- A cow followed for three weeks after a heat, collars that aren't emptied, clocks that are reset or corrected, and records out of order.

### For the owner to decide, all since decided
The owner had 3, 6 and 7 mended, and kept the rest as rules.

At the time, each followed the rules as they were written, and each could hurt. She usually walks 200 steps an hour, and 900 in heat. The day is 2027-01-08 unless it's given, and the exit code is 0 but for the last.
1. **A cow that gets over being lame gets "inseminate now".** After four days at 200 steps an hour and six at 60, she walked her ordinary 200 on 2027-01-11. She was flagged from midnight, "against her usual 60", and the advice was "inseminate now".
2. **A short walk is taken for a heat, and spoils the advice about the real one.**
   - She walked 450 steps an hour from 01:00 to 04:00, and was in heat from 10:00 on. At midnight she got "too late to inseminate since 2027-01-08 19:00". Without the walk, it's "inseminate now, until 2027-01-09 04:00".
   - She was served on 2026-12-29, and walked 420 an hour for three hours ten days later. On day 21 she was under "No sign of heat". Without the walk, she's due.
3. **One hour can hide a long heat.**
   - In heat from 02:00 to 16:00, with every third hour at 390 steps, she got "No sign of heat", at "523 steps an hour against her usual 200".
   - In heat from 04:00 to 09:00, with a download that paused the recording from 06:18 to 06:43, she was worth watching and then cleared. That hour has 35 minutes in all, but neither download has 20 of them.
4. **A heat that was reported can drop out of her history, so she's never due.** Both of these gave "No sign of heat" 21 days later, where she'd otherwise be due:
   - She was flagged from 04:00 to 07:00 by a download at 06:25. The calm 35 minutes in the next download replaced that last hour.
   - She was flagged from 02:00 to 10:00. The next day her collar's clock was a day behind, and its calm hours replaced the heat's, with no message.
5. **If a download doesn't empty the collar, she stays "Not yet assessable".** With each file holding every day since the first, she had "0 of 7 baseline days" on each of 30 days, since the file's first day has none. A heat that began two hours before the last download wasn't worth watching. An old heat in such a file still flags her three weeks later, with "too late", when she'd be due.
6. **A clock that's been reset makes her look new.** In heat, with the whole file dated 1970, she had "0 of 7 baseline days". Nothing points to her collar, since that line has no date.
7. **A file that has lost its first byte can be blamed on its last record.** This takes an x axis that's level and coarse, here in steps of 1/64 g. With ordinary noise the offset was rightly 0. The message was "byte offset 2419186: the record's length is 13", and in heat she had "0 of 7 baseline days", with "part of her file couldn't be used" and exit code 1. This is the nearest to a bug, since rule 5 calls for offset 0 and README.md only warns of being one record out. I don't count it, because the same bytes are also a file from 1970 whose last record is cut short, and the format allows that.

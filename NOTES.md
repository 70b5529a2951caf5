# Notes

## Rules that must always hold
1. A step counts only when the motion rises above the high threshold after it last fell below the low one, so noise near one threshold never counts twice.
2. A cow is compared only with her own earlier days.
3. A cow with too few baseline days is reported as not yet assessable, and is never flagged: only hours that have enough can show a heat. A few hours that do have a baseline never clear her for the rest of the day.
4. A cow whose activity stays raised is flagged with those hours, even across midnight or across two downloads. No other cow is flagged.
5. A record of the wrong length ends that file's reading, and I'm told its byte offset. The rest of the herd is still assessed.
6. Reading a download twice never counts it twice, and a failed run never loses a cow's history.
7. A cow with a still stretch is never cleared, and the stretch is never saved.
8. A cow whose download's last hour that counts is raised is never under "No sign of heat".
9. Repeating records that a file has already given never changes her steps or recorded time.
10. I'm only ever told to inseminate a flagged cow that's in the diary, and never if she's in calf, waiting, already served for that heat, or past her time.
11. A sound diary never changes who is flagged, her hours, or what's saved.
12. Reordering or repeating a sound diary's lines never changes the report.
13. A diary line that's about a numbered cow counts for her, with or without her leading zeros.
14. Names that differ in anything but leading zeros are never taken for the same cow.
15. No diary that I give is passed over, and no line counts for two files in one run.
16. A cow is never cleared by a download whose last hour that counts is in the first 18 hours of her heat.
17. No hour from before 2020 is ever added to a history.

## Other rules
- The motion signal is the upward part of the acceleration that's left without gravity. The filter's time constant is 2 s, and the thresholds are 0.05 g and 0.15 g. They aren't options, since counts made with different ones can't be compared.
- A gap of over a second, or a clock that goes back to a time that isn't skipped, is a break. It isn't recorded time, and the filter and the step detector start afresh after it.
- A wrong length shows as bytes left over at a file's end, or as an impossible timestamp after it. Reading ends there, and for a timestamp the message also gives the offset of the record before it, which is the likely culprit.
- A timestamp is impossible if it's over 366 days from the one before, before 2020 UTC, or in the year 9999 or later. The records before a damaged one are still used. That goes for a repeat from over 366 days back too, since rule 5 comes before rule 9.
- A record with a reading that's infinite or not a number is skipped and reported, and reading goes on.
- So is a record if one that's already been used from that file is in the same UTC hour, and has the same time or a later one. Standard error counts the two kinds apart, and a record of both kinds counts as the first. A skipped record makes no break.
- An hour with no recorded time isn't part of a download, and isn't saved. A file with none at all is named on standard error, but that alone adds no line to her entry.
- A still stretch's hours aren't part of the download either, and what was already saved for them stays. Each stretch has a line in her entry, earliest first, after her verdict's and before "part of her file couldn't be used", which it doesn't cause. The lines replace "No sign of heat" or "too few hours were recorded", under "Not assessed". They're given even if her history can't be updated.
- An hour counts if at least 20 minutes of it were recorded, and its steps are scaled up to a full hour. An hour that doesn't count isn't raised.
- Baseline days are counted for each hour: they're the days in the window on which that hour counts. Of an even number of days, the median is the higher of the middle two.
- The hours that have enough baseline days can flag her, whatever the others have. One or two in a row that have too few are just left out.
- An hour that joins two raised hours on each side may be missing from every download, and those four may be from any downloads. It doesn't count as raised itself, so two such hours are never side by side. A download that has only that hour of the run still flags her.
- When she's flagged for a recent heat, all of its saved runs are listed, even ones after an old download that's read again. The download's own hours need no baseline days for that, but one with no hour that counts can't flag her this way.
- For the report's count of baseline days, each three hours in a row that count in the download get the highest of their counts, and the lowest of those is given. If there are no such three, it's the highest of any hour. A cow that isn't flagged is not yet assessable if that's under the minimum.
- Hours are UTC hours, so after the clocks change, a cow's routine is an hour out from her baseline for a few days.
- A download may start at any time and be of any length. Its hours are assessed whatever today's date is.
- "Worth watching" follows "Likely in heat", and is left out when empty. She's listed there even if she has a still stretch or few hours. Her line covers the raised hours in a row that end with the download's last hour that counts, including any from an earlier download. That hour is the latest by the clock, wherever it is in the file, and is never in a still stretch.
- A line under "No sign of heat" says when the latest assessed hour ended. Three assessed hours are enough to clear her.
- If a download has no recorded time outside still stretches, or if the cow has a baseline but is neither flagged nor worth watching and fewer than three hours can be assessed, she's listed as "Not assessed". A cow with no file is only listed if she's in the diary.
- Where two downloads share an hour, the one that recorded more of it is kept, or on a tie the one that was read last.
- Two files for one cow in the same run are refused, and the message has the second one's name for her. A file's cow is its name without the folder and the last extension. Histories go by that exact name, zeros and all, so her baseline starts again if its padding changes.
- A history is FOLDER/COW.history, and is never trimmed, even of hours from before 2020. One that's damaged or is another cow's is reported and left alone. Removing it starts her baseline again.
- A history has a checksum. One that was saved without a checksum is accepted if it can be decoded, and gains one when it's next saved.
- A diary line's date is written as 2026-12-18, and its event in lower case. One or more spaces separate the parts, and a tab doesn't. Spaces inside a name are kept. The white space that's ignored at either end includes Unicode's, such as a no-break space.
- Inside a name too, white space includes Unicode's. A file's name may be one that the diary refuses, such as "12 Daisy.bin". She's assessed, but can't be in the diary until it's renamed.
- The diary is UTF-8, and may begin with a byte-order mark. A line that isn't UTF-8 is malformed, unless it's a comment. Lines end with LF or CR LF, and blank lines and comments are counted in a line's number.
- A diary that's refused doesn't even make the history folder. One with no events is sound.
- `--diary` is refused the second time even if it names the same file. Any other option that's repeated takes its last value.
- `--now` takes exactly the form "2027-01-08 14:00". It and `--wait` are checked even without `--diary`, and then change nothing.
- A cow is in calf if her latest `in-calf` line has the same date as her latest `calved` or `empty`. A later service doesn't end "in calf".
- A heat that's dated after now counts. So if a collar's clock runs ahead, she can be given a time in the future, even while she's waiting today, and she's never due while her latest heat is in the future.
- Heats are found afresh on each run, by its `--window`, `--min-days` and `--rise`. Only runs of three or more hours join up, so a stray raised hour neither starts a heat nor links two.
- The 6 and 18 hours are hours that pass, even if the clocks change in them.
- A cow that isn't in the diary can still be due, by her latest heat. A file that's empty or damaged is still a readable one, but a history that can't be updated isn't a usable one.
- If the diary writes a cow with no file in several ways, she's called by the one that's first in order of name, so 0412 and not 412. Her first line can't decide it, because of rule 12.
- On standard error, the cows with no file come after the messages about files, in order of name.

# Notes

## Rules that must always hold
1. A step counts only when the motion rises above the high threshold after it last fell below the low one, so noise near one threshold never counts twice.
2. A cow is compared only with her own earlier days.
3. A cow with too few baseline days is reported as not yet assessable, and is never flagged. That goes by a heat's own hours: only hours that have enough can show a heat. A few hours that do have a baseline never clear her for the rest of the day.
4. A cow whose activity stays raised is flagged with those hours, even across midnight or across two downloads. No other cow is flagged.
5. A record of the wrong length ends that file's reading, and I'm told its byte offset. The rest of the herd is still assessed.
6. Reading a download twice never counts it twice, and repeating records that a file has already given never changes her steps or recorded time. If a repeat's time is impossible, rule 5 comes first.
7. A cow is never cleared if she has a still stretch, or if her download's last hour that counts is raised or is in the first 18 hours of her heat.
8. A command that fails never loses a cow's history, and no still stretch or hour from before 2020 is ever added to one.
9. I'm only ever told to inseminate a flagged cow that's in the diary, and never if she's in calf, waiting, already served for that heat, or past her time.
10. A sound diary never changes who is flagged, her hours, or what's saved. Reordering or repeating its lines never changes the report.
11. No diary that I give is passed over. A line about a numbered cow counts for her with or without her leading zeros, names that differ in anything else are never taken for one cow, and no line counts for two of a command's files.

## Other rules
README.md gives the main rules and the words for them. These are the ones that it leaves out.

### Her file and her history
- The motion signal is the upward part of the acceleration that's left without gravity. The filter's time constant is 2 s, and the thresholds are 0.05 g and 0.15 g. They aren't options, since counts made with different ones can't be compared.
- The message about an impossible time also gives the offset of the record before it, which is the likely culprit.
- A record with a reading that's infinite or not a number is skipped and reported, and reading goes on. Standard error counts those apart from repeats, and one that's both isn't counted as a repeat. Skipping a record doesn't by itself break the recording.
- A download may start at any time and be of any length. Its hours are assessed whatever today's date is.
- A file's cow is its name without the folder and the last extension. When two files are refused as one cow's, the message has the second one's name for her.
- A history is FOLDER/COW.history. It goes by her file's exact name, zeros and all, so her baseline starts again if its padding changes, or if the history is removed.
- A history is never trimmed. It keeps any hours from before 2020, and what was already saved for the hours of a still stretch.
- A history that's damaged or is another cow's is reported and left alone. One without a checksum is accepted if it can be decoded, and gains one when it's next saved.

### Her verdict
- Of an even number of baseline days, the median is the higher of the middle two.
- An hour that joins two raised hours on each side may be missing from every download, and those four may be from any downloads. It doesn't count as raised itself, so two such hours are never side by side. A download that has only that hour of the run still flags her.
- When she's flagged for a recent heat, all of its saved runs are listed, even ones after an old download that's read again. By rule 3, the download's own hours need no baseline days for that.
- A download's last hour that counts is the latest by the clock, wherever it is in the file. The raised hours that make her worth watching may reach back from it into an earlier download.
- Heats are found afresh by each command, with its `--window`, `--min-days` and `--rise`.

### The report
- "Worth watching" follows "Likely in heat", and is left out when empty.
- For the count of baseline days, each three hours in a row that count in the download get the highest of their counts, and the lowest of those is given. If there are no such three, it's the highest of any hour.
- A line under "No sign of heat" says when the latest assessed hour ended.
- Each still stretch has a line in her entry, even if her history can't be updated. They come earliest first, after her verdict's lines and before "part of her file couldn't be used", which they don't cause. Under "Not assessed", they replace "too few hours were recorded".
- A file with no recorded time is named on standard error, but that alone adds no line to her entry.
- If the diary writes a cow with no file in several ways, she's called by the one that's first in order of name, so 0412 and not 412. Her first line can't decide it, because of rule 10.
- On standard error, the cows with no file come after the messages about files, in order of name.

### The diary and the options
- A diary line's date is written as 2026-12-18, and its event in lower case. One or more spaces separate the parts, and a tab doesn't. Spaces inside a name are kept. White space includes Unicode's, such as a no-break space, both at a line's ends and inside a name.
- The diary is UTF-8, and may begin with a byte-order mark. A line that isn't UTF-8 is malformed, unless it's a comment. Lines end with LF or CR LF, and blank lines and comments are counted in a line's number.
- A diary that's refused doesn't even make the history folder. One with no events is sound.
- A heat that's dated after now counts. So if a collar's clock runs ahead, she can be given a time in the future, even while she's waiting today, and she's never due while her latest heat is in the future.
- The 6 and 18 hours of the time to inseminate are hours that pass, even if the clocks change in them.
- A cow that isn't in the diary can still be due, by her latest heat. For being due, a file that's empty or damaged is still a readable one, but a history that can't be updated isn't a usable one.
- A second `--diary` is refused even if it names the same file. Any other option that's repeated takes its last value.
- `--now` takes exactly the form "2027-01-08 14:00". It and `--wait` are checked even without `--diary`, and then change nothing.

# Notes

## Open questions
- **What is the collar's exact record?** The spec gives no layout or units. We take 14 bytes, little-endian, with no header: a 64-bit count of milliseconds since 1970 UTC, then x, y and z in g. Check that against a real download.
- **How does a wrong length show, when records have no length field?** At the end of a file, bytes are left over. In the middle, the records after it are out of line, so reading ends at the first impossible timestamp, and the message also gives the offset of the record before it, which is the likely culprit.
- **Are the numbers right for this herd?** The spec gives none. The step thresholds, the filter's time constant and the rule for heat are judgment, and have only met made-up data.
- **How far must activity exceed the baseline?** Half of all ordinary hours exceed it a little, so we ask for a margin, kept up for three hours in a row.

## Rules that must always hold
1. A step counts only when the motion rises above the high threshold after it last fell below the low one, so noise near one threshold never counts twice.
2. A cow is compared only with her own earlier days.
3. A cow with too few baseline days is reported as not yet assessable, and is never flagged.
4. A cow whose activity stays raised is flagged with those hours, even across midnight or across two downloads. No other cow is flagged.
5. A record of the wrong length ends that file's reading, and I'm told its byte offset. The rest of the herd is still assessed.
6. Reading a download twice never counts it twice, and a failed run never loses a cow's history.

#!/bin/sh
# Runs the README's example at its real size: whole days at ten records a second, written by an
# encoder that shares no code with the program.
set -eu
export TZ=UTC

python3 "$(dirname "$0")/../demo/make_downloads.py" downloads

# Nobody is flagged in the week that it takes to build a baseline.
for day in downloads/2027-01-0[1-7]; do
  "$PROGRAM" --history herd "$day"/*.bin > out
  grep -qx 'Likely in heat: 0 cows' out
done

code=0
"$PROGRAM" --history herd downloads/2027-01-08/*.bin > out 2> err || code=$?
test "$code" = 1
diff - out <<'END'
Likely in heat: 1 cow
  0412  2027-01-08 02:00 to 10:00, 1042 steps an hour against her usual 223
Not yet assessable: 1 cow
  0977  3 of 7 baseline days
No sign of heat: 2 cows
  0230  24 hours assessed up to 2027-01-09 00:00, 581 steps an hour against her usual 565
  0555  24 hours assessed up to 2027-01-09 00:00, 190 steps an hour against her usual 191
        part of her file couldn't be used
END
diff - err <<'END'
collar: downloads/2027-01-08/0555.bin: reading ended at byte offset 12095986: the record's length is 9, not 14
END

# The README's diary, which leaves her history as it was.
cat > diary.txt <<'END'
2026-10-30 calved 0412
2026-12-18 served 412
2026-12-19 served 230
END
cp herd/0412.history before
"$PROGRAM" --history herd --diary diary.txt --now '2027-01-08 14:00' \
  downloads/2027-01-08/0230.bin downloads/2027-01-08/0412.bin > out
diff - out <<'END'
Likely in heat: 1 cow
  0412  2027-01-08 02:00 to 10:00, 1042 steps an hour against her usual 223
        inseminate now, until 2027-01-08 20:00
Due in heat: 1 cow
  0230  24 hours assessed up to 2027-01-09 00:00, 581 steps an hour against her usual 565
        due in heat, 20 days after 2026-12-19
END
cmp before herd/0412.history

# A download of her calm hours from 12:00 to 18:00 still has her heat. An hour is 504,000 bytes.
mkdir afternoon
head -c $((18 * 504000)) downloads/2027-01-08/0412.bin | tail -c $((6 * 504000)) > afternoon/0412.bin
cp -R herd afternoon/herd
"$PROGRAM" --history afternoon/herd afternoon/0412.bin > out
diff - out <<'END'
Likely in heat: 1 cow
  0412  2027-01-08 02:00 to 10:00, 1042 steps an hour against her usual 223
END

# A day that a file has twice leaves her history as it was.
mkdir twice
cat downloads/2027-01-08/0412.bin downloads/2027-01-08/0412.bin > twice/0412.bin
code=0
"$PROGRAM" --history herd twice/0412.bin > out 2> err || code=$?
test "$code" = 1
grep -qx 'collar: twice/0412.bin: skipped 864,000 records with a repeated or earlier time' err
cmp before herd/0412.history

# A day of a large herd is 6 GB, so its cows share one file's contents.
mkdir large
for cow in $(seq 500); do ln downloads/2027-01-08/0412.bin "large/$cow.bin"; done
"$PROGRAM" --history large-herd large/*.bin > out
grep -qx 'Not yet assessable: 500 cows' out

# A diary of a million lines, for 50,000 cows of which those 500 have a file. Each cow's number is
# written with up to two zeros in front.
awk 'BEGIN { for (i = 0; i < 1000000; i++) printf "%d-12-18 served %s%d\n", 2026 - int(i / 50000), substr("00", 1, i % 3), i % 50000 + 1 }' > diary.txt
code=0
"$PROGRAM" --history large-herd --diary diary.txt --now '2027-01-08 14:00' large/*.bin > out 2> err || code=$?
test "$code" = 1
grep -qx 'Not assessed: 49,500 cows' out
test "$(grep -c 'due in heat, 21 days after 2026-12-18$' out)" = 50000
test "$(grep -c 'no file was given' err)" = 49500

# A million zeros may lead a number.
python3 -c 'print("2026-12-18 served " + "0" * 1000000 + "412")' > diary.txt
"$PROGRAM" --history large-herd --diary diary.txt --now '2027-01-08 14:00' large/412.bin > out
grep -q 'due in heat, 21 days after 2026-12-18$' out

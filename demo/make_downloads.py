"""Makes up a small herd's downloads, to try the command on.

    python3 demo/make_downloads.py FOLDER [RECORDS_A_SECOND]

It writes FOLDER/2027-01-01 to FOLDER/2027-01-08, with a whole UTC day in each file. On the last
day, 0412 is in heat from 02:00 to 10:00. 0977 is as busy then, but only came on the 5th. 0230 is
always lively, and 0555's last file is cut short.
"""
import array
import datetime
import functools
import math
import pathlib
import random
import struct
import sys

FIRST_DAY = datetime.datetime(2027, 1, 1, tzinfo=datetime.timezone.utc)
DAYS = 8

# Steps a minute in each hour of an ordinary day, with milking at 05:00 and 16:00.
ROUTINE = [1, 1, 1, 1, 2, 9, 6, 4, 4, 3, 3, 2, 2, 3, 3, 4, 9, 6, 4, 3, 2, 1, 1, 1]

# Each cow's first day, her liveliness, and the way that gravity points in her collar.
HERD = {
    "0230": (0, 3, (0.0, 0.0, 1.0)),
    "0412": (0, 1, (0.48, -0.6, 0.64)),
    "0555": (0, 1, (0.0, -0.6, 0.8)),
    "0977": (4, 1, (-0.8, 0.0, 0.6)),
}


@functools.cache
def minute(steps, up, rate):
    """A minute's records without their times: a bounce each second for each step, then rest."""
    noise = random.Random(steps)
    records = bytearray()
    for index in range(60 * rate):
        is_walking = 1 <= index / rate < 1 + steps
        bounce = 0.35 * math.sin(math.tau * index / rate) if is_walking else 0
        readings = (axis * (1 + bounce) + noise.uniform(-0.02, 0.02) for axis in up)
        records += struct.pack("<8x3e", *readings)
    return records


def day_file(cow, day, rate):
    _, liveliness, up = HERD[cow]
    chance = random.Random(f"{cow} {day}")
    records = bytearray()
    for hour, routine in enumerate(ROUTINE):
        in_heat = cow in ("0412", "0977") and day == DAYS - 1 and 2 <= hour < 10
        pace = routine * liveliness + (14 if in_heat else 0)
        for _ in range(60):
            records += minute(chance.randint(0, 2 * pace), up, rate)

    start = int((FIRST_DAY + datetime.timedelta(day)).timestamp()) * 1000
    times = array.array("Q", (start + index * 1000 // rate for index in range(86_400 * rate)))
    if sys.byteorder == "big":
        times.byteswap()
    time_bytes = times.tobytes()
    for byte in range(8):
        records[byte::14] = time_bytes[byte::8]
    return records[:-5] if cow == "0555" and day == DAYS - 1 else records


def main(folder, rate="10"):
    for day in range(DAYS):
        day_folder = pathlib.Path(folder, f"{FIRST_DAY + datetime.timedelta(day):%Y-%m-%d}")
        day_folder.mkdir(parents=True, exist_ok=True)
        for cow, (first_day, _, _) in HERD.items():
            if day >= first_day:
                (day_folder / f"{cow}.bin").write_bytes(day_file(cow, day, int(rate)))


if __name__ == "__main__":
    main(*sys.argv[1:])

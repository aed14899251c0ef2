#!/usr/bin/env python3
"""Simulates a large survey whose true times are known, and checks the built program's tables."""
import csv
import os
import random
import struct
import subprocess
import sys
import time
from dataclasses import dataclass
from datetime import datetime, timedelta, timezone

CAMERAS = 10
CARDS = 5
PICTURES_PER_CARD = int(sys.argv[1]) if len(sys.argv) > 1 else 1500
HOUR = timedelta(hours=1)
DAY = 24 * HOUR
rng = random.Random(1)
sorter = random.Random(2)


@dataclass
class Picture:
    path: str
    clock: datetime
    truth: datetime
    is_logged: bool


def write_jpeg(path, clock, scene):
    tiff = b"MM" + struct.pack(">HI", 42, 8)
    tiff += struct.pack(">HHHIII", 1, 0x8769, 4, 1, 26, 0)
    tiff += struct.pack(">HHHIII", 1, 0x9003, 2, 20, 44, 0)
    body = b"Exif\0\0" + tiff + clock.strftime("%Y:%m:%d %H:%M:%S\0").encode()
    os.makedirs(os.path.dirname(path), exist_ok=True)
    with open(path, "wb") as file:
        file.write(b"\xff\xd8\xff\xe1" + struct.pack(">H", len(body) + 2) + body)
        file.write(b"\xff\xda\0\2" + scene.encode() + b"\xff\xd9")


def sort_by_species(name):
    """Returns where a picture lies once it's been sorted. The log still has its old name."""
    folder, file_name = os.path.split(name)
    above, below = sorter.choice([("", ""), ("", "fox"), ("", "deer/fawns"), ("blank", "")])
    return os.path.join(above, folder, below, file_name)


def simulate(camera, log):
    """Writes a camera's cards, adds its visits to the log, and returns its stretches."""
    now = datetime(2020, 1, 1) + rng.randrange(5000) * HOUR
    error = timedelta(0)
    counter, folder = rng.randrange(5000, 9999), rng.choice([100, 999])
    is_flat = rng.random() < 0.5 and PICTURES_PER_CARD < 4000
    stretches = []
    for card in (f"card{8 + number}" for number in range(CARDS)):
        if rng.random() < 0.5:
            log.append([camera, card, "in", now])
        is_sorted = sorter.random() < 0.5
        stretches.append([])
        for index in range(PICTURES_PER_CARD):
            now += timedelta(seconds=rng.choice([0, 1, rng.randrange(20_000_000 // PICTURES_PER_CARD)]))
            if index > 0 and rng.random() < 2 / PICTURES_PER_CARD:
                now += rng.randrange(72) * HOUR
                year = 2000 if (now + error).year > 2010 else 2045
                error = datetime(year, 1, 1) - now
                stretches.append([])
            counter = counter % 9999 + 1
            if counter == 1:
                folder = 100 if folder == 999 else folder + 1
            name = f"IMG_{counter:04}.JPG" if is_flat else f"DCIM/{folder}MEDIA/IMG_{counter:04}.JPG"
            is_logged = index in (0, PICTURES_PER_CARD - 1) and rng.random() < 0.7
            if is_logged:
                log.append([camera, card, name, now])
            if is_sorted:
                name = sort_by_species(name)
            stretches[-1].append(Picture(f"{camera}/{card}/{name}", now + error, now, is_logged))
            write_jpeg(f"cards/{camera}/{card}/{name}", now + error, scene=camera)
        now += rng.randrange(100) * HOUR
        if rng.random() < 0.5:
            log.append([camera, card, "out", now])
    return stretches


class NoZone:
    options = []

    def write(self, instant):
        return str(instant)

    def read(self, text):
        return datetime.fromisoformat(text)


class NewYork:
    """Takes the true times for UTC, and gets local ones from the C library."""

    options = ["--zone", "America/New_York"]

    def __init__(self):
        os.environ["TZ"] = "EST5EDT,M3.2.0,M11.1.0"
        time.tzset()

    def write(self, instant):
        utc = instant.replace(tzinfo=timezone.utc)
        local = utc.astimezone()
        beside = ((utc + step).astimezone().hour for step in (-HOUR, HOUR))
        return str(local if local.hour in beside else local.replace(tzinfo=None))

    def read(self, text):
        return datetime.fromisoformat(text).astimezone(timezone.utc).replace(tzinfo=None)


def nights_between(start, end, zone):
    days = (start.date() + DAY * n for n in range(-1, (end - start).days + 2))
    return {str(day) for day in days if start <= zone.read(f"{day} 18:00") and zone.read(f"{day + DAY} 06:00") <= end}


def table(name):
    with open(f"tables/{name}.csv") as file:
        return list(csv.DictReader(file))


def check(cameras, log, zone):
    with open("log.csv", "w") as file:
        lines = ([*cells, zone.write(at)] for *cells, at in log)
        csv.writer(file).writerows([["camera", "card", "picture", "time"], *lines])

    started = time.monotonic()
    subprocess.run([os.environ["PROGRAM"], "cards", "log.csv", "--out", "tables", *zone.options], check=True)
    print(f"{CAMERAS * CARDS * PICTURES_PER_CARD} pictures in {time.monotonic() - started:.1f} s", *zone.options)

    rows = iter(table("pictures"))
    expected_nights = set()
    for camera, stretches in cameras.items():
        for number, stretch in enumerate(stretches, 1):
            is_anchored = any(picture.is_logged for picture in stretch)
            own_rows = [next(rows) for _ in stretch]
            for picture, row in zip(stretch, own_rows):
                assert (row["file"], row["stretch"]) == (picture.path, str(number)), row
                assert row["camera_time"] == str(picture.clock), row
                assert row["corrected"] == (zone.write(picture.truth) if is_anchored else ""), row
                assert not row["earliest"] or zone.read(row["earliest"]) <= picture.truth, row
                assert not row["latest"] or picture.truth <= zone.read(row["latest"]), row
            start, end = own_rows[0]["latest"], own_rows[-1]["earliest"]
            if start and end:
                shown = nights_between(zone.read(start), zone.read(end), zone)
                assert shown <= nights_between(stretch[0].truth, stretch[-1].truth, zone)
                expected_nights |= {(camera, night) for night in shown}

    assert next(rows, None) is None
    assert expected_nights
    assert [(row["camera"], row["night"]) for row in table("nights")] == sorted(expected_nights)


log = []
cameras = {f"cam{number}": simulate(f"cam{number}", log) for number in range(CAMERAS)}
rng.shuffle(log)
check(cameras, log, NoZone())
check(cameras, log, NewYork())

#!/usr/bin/env python3
"""Runs the built program on videos of over 4 GB, which are sparse files, and on many small ones."""
import csv
import os
import struct
import subprocess
import sys
import time
from datetime import datetime, timedelta

PAIRS_PER_CAMERA = int(sys.argv[1]) if len(sys.argv) > 1 else 12_000
HUGE = 4_400_000_000
START = datetime(2020, 3, 1, 10)
DAY = timedelta(days=1)


def write(path, head, hole=0, tail=b""):
    os.makedirs(os.path.dirname(path), exist_ok=True)
    with open(path, "wb") as file:
        file.write(head)
        file.truncate(len(head) + hole)
        file.seek(0, os.SEEK_END)
        file.write(tail)


def write_mp4(path, clock, hole=0, scene=b""):
    created = int((clock - datetime(1904, 1, 1)).total_seconds())
    movie = struct.pack(">I4sI4sIII", 28, b"moov", 20, b"mvhd", 0, created, 0)
    write(path, struct.pack(">I4sQ", 1, b"mdat", 16 + len(scene) + hole) + scene, hole, movie)


def write_jpeg(path, clock, scene):
    tiff = b"MM" + struct.pack(">HIHHHIII", 42, 8, 1, 0x0132, 2, 20, 26, 0)
    body = b"Exif\0\0" + tiff + clock.strftime("%Y:%m:%d %H:%M:%S\0").encode()
    write(path, b"\xff\xd8\xff\xe1" + struct.pack(">H", len(body) + 2) + body + scene)


def survey(cards, log, exit_code):
    """Returns the rows of pictures.csv and of problems.csv, and the seconds that it took."""
    write("./log.csv", f"camera,card,picture,time\n{log}".encode())
    started = time.monotonic()
    run = subprocess.run([os.environ["PROGRAM"], cards, "log.csv", "--out", "tables", "--videos"])
    seconds = time.monotonic() - started
    assert run.returncode == exit_code
    with open("tables/pictures.csv") as pictures, open("tables/problems.csv") as problems:
        return list(csv.DictReader(pictures)), list(csv.DictReader(problems)), seconds


def try_huge_videos():
    """These have over 4 TB in all, so reading them through would take far too long."""
    expected = []
    avi = b"RIFF\xff\xff\xff\xffAVI LIST\xff\xff\xff\xffhdrl"
    for index in range(250):
        clock = START + index * DAY
        stamp = clock.strftime("%a %b %e %H:%M:%S %Y\n\0").encode()
        path = f"huge/a/c1/{index + 100}"
        write_mp4(f"{path}0.MP4", clock, HUGE)
        write(f"{path}1.AVI", avi + b"IDIT\x1a\0\0\0" + stamp, HUGE)
        write(f"{path}2.AVI", avi, HUGE)
        write(f"{path}3.MOV", b"", HUGE)
        expected += [str(clock), str(clock), "", ""]
    pictures, problems, seconds = survey("huge", f"a,c1,1000,{START}", 1)
    print(f"{len(pictures)} huge videos in {seconds:.1f} s")
    assert [row["corrected"] for row in pictures] == expected
    assert [row["kind"] for row in problems] == ["no_clock"] * 500
    assert seconds < 30


def try_huge_lookalikes():
    """Each card has a video with the same counter, date and size, which isn't a copy."""
    for card in range(30):
        write_mp4(f"alike/a/c{card}/1.MP4", START, HUGE, scene=f"{card:02}".encode())
    pictures, _, seconds = survey("alike", "", 0)
    assert len(pictures) == 30 and seconds < 30


def try_many_pairs():
    """One camera stamps its videos a little early, and the other in another zone."""
    expected = []
    for camera, lag in [("early", timedelta(seconds=-2)), ("zoned", timedelta(hours=5))]:
        for index in range(PAIRS_PER_CAMERA):
            clock = START + timedelta(minutes=index)
            folder, counter = divmod(index, 9999)
            still = f"{camera}/c1/photos/{100 + folder}MEDIA/IMG_{counter + 1:04}.JPG"
            video = still.replace("photos", "clips").replace("JPG", "MP4")
            write_jpeg(f"many/{still}", clock, camera.encode())
            write_mp4(f"many/{video}", clock + lag, scene=camera.encode())
            if camera == "early":
                expected += [(video, str(clock + lag)), (still, str(clock))]
            else:
                expected += [(still, str(clock)), (video, "")]
    log = "".join(f"{camera},c1,100MEDIA/IMG_0001.JPG,{START}\n" for camera in ["early", "zoned"])
    pictures, problems, seconds = survey("many", log, 1)
    print(f"{len(pictures)} stills and videos in {seconds:.1f} s")
    assert [(row["file"], row["corrected"]) for row in pictures] == expected
    assert [(row["kind"], row["path"]) for row in problems] == [("video_clock", "zoned/c1")]


try_huge_videos()
try_huge_lookalikes()
try_many_pairs()

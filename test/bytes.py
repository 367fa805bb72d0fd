#!/usr/bin/env python3
# Checks every byte that the built program gives each viewer, against shows that are made here.
import os
import struct
import subprocess

CHUNK = 1001
SIZES = {"": CHUNK, "1kbps": 125, "0.064Mbps": 8000}
MASK = 2**64 - 1

SCHEDULE = """
show news 200 {}
show film 150 {}
0 ann start news
10 bob start news
25 cat start news
30 dan start film
35 eve start film
50 bob pause
70 bob resume
90 cat seek 80
100 dan leave
120 ann seek 60
130 eve start news 100
"""

# The stretches of each show that each viewer should see if nobody stalls.
EXPECTED = {
    "ann": [(0, 0, 120), (0, 60, 200)],
    "bob": [(0, 0, 200)],
    "cat": [(0, 0, 65), (0, 80, 200)],
    "dan": [(1, 0, 70)],
    "eve": [(1, 0, 95), (0, 100, 200)],
}


def mix(n):
    n = (n ^ n >> 30) * 0xBF58476D1CE4E5B9 & MASK
    n = (n ^ n >> 27) * 0x94D049BB133111EB & MASK
    return n ^ n >> 31


def chunk(show, second, size):
    seed = mix(mix(show) ^ second)
    words = [show, second] + [mix(seed ^ at) for at in range(16, size, 8)]
    return struct.pack(f"<{len(words)}Q", *words)[:size]


def check(viewer, rates, chunks_of_memory, *options, weather=""):
    command = [os.environ["PROGRAM"], "--chunk", str(CHUNK), "--dump", viewer, *options]
    command += ["--memory", str(chunks_of_memory * CHUNK)]
    received = subprocess.check_output(command, input=(SCHEDULE.format(*rates) + weather).encode())
    expected = b"".join(
        chunk(show, second, SIZES[rates[show]])
        for show, start, end in EXPECTED[viewer]
        for second in range(start, end)
    )
    assert received == expected, (command, rates)


for rates in [("", ""), ("1kbps", ""), ("0.064Mbps", "1kbps")]:
    for memory in [0, 12, 40, 1000]:
        for viewer in EXPECTED:
            check(viewer, rates, memory)

        # Stalls change where a seek happens, but bob never seeks, so he has to see the same.
        check("bob", rates, memory, "--streams", "1")
        check("bob", rates, memory, weather="link 15 1kbps\nlink 60 64kbps\nlink 140 full\n")

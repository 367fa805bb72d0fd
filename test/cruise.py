#!/usr/bin/env python3
# Runs a large ship's schedule through the built program, and checks that the report adds up.
# With a number of days as its argument, it only prints the schedule. Add "mixed" to give it rates,
# and "rain" for showers.
import os
import random
import re
import subprocess
import sys

PASSENGERS = 7000
SHOWS = 300
HOUR = 3600
CHUNKS = {"": 500_000, "128kbps": 16_000, "1.5Mbps": 187_500, "8Mbps": 10**6, "25Mbps": 3_125_000}


def schedule(days, is_mixed=False, passengers=PASSENGERS):
    """Returns the text, and the bytes that would be received if nobody stalled."""
    rng = random.Random(1)
    lengths = [rng.choice([22, 45, 60, 95, 130]) * 60 for _ in range(SHOWS)]
    popularity = [1 / rank for rank in range(1, SHOWS + 1)]
    rates = [list(CHUNKS)[show % len(CHUNKS)] if is_mixed else "" for show in range(SHOWS)]
    lines = [f"show s{show} {length} {rates[show]}" for show, length in enumerate(lengths)]
    watched = 0
    for passenger in range(passengers):
        time = 0
        for day in range(days):
            for hour in [9, 15, 21]:
                time = max(time, int(rng.gauss((day * 24 + hour) * HOUR, HOUR)))
                [show] = rng.choices(range(SHOWS), popularity)
                length, position = lengths[show], 0
                lines.append(f"{time} p{passenger} start s{show}")
                while True:
                    played = min(int(rng.expovariate(1 / 1500)), length - position)
                    time, position = time + played, position + played
                    watched += played * CHUNKS[rates[show]]
                    roll = rng.random()
                    if position == length or roll < 0.15:
                        lines.append(f"{time} p{passenger} leave")
                        break
                    if roll < 0.7:
                        lines.append(f"{time} p{passenger} pause")
                        time += int(rng.expovariate(1 / 120))
                        lines.append(f"{time} p{passenger} resume")
                    else:
                        position = min(max(position + rng.randint(-120, 300), 0), length)
                        lines.append(f"{time} p{passenger} seek {position}")
    return "\n".join(lines) + "\n", watched


def rain(days):
    """A shower in each hour, in which the rate changes every second."""
    lines = []
    for start in range(0, days * 24 * HOUR, HOUR):
        lines += [f"link {start + second} {1 + abs(second - 300)}Mbps" for second in range(600)]
        lines.append(f"link {start + 600} full")
    return "\n".join(lines) + "\n"


def run(text, *options):
    command = [os.environ["PROGRAM"], "--memory", "32G", "--compare", "64G", *options]
    report = subprocess.check_output(command, input=text, text=True)
    sizes = re.findall(r"\(([\d,]+) bytes\)", report)
    received, by_satellite, saved, _ = (int(size.replace(",", "")) for size in sizes)
    assert 0 < saved == received - by_satellite, report
    assert 0 < float(re.search(r"Peak memory +([\d.]+) GB of 32.0 GB", report)[1]) <= 32, report
    return report, received


if len(sys.argv) > 1:
    sys.stdout.write(schedule(int(sys.argv[1]), "mixed" in sys.argv)[0])
    if "rain" in sys.argv:
        sys.stdout.write(rain(int(sys.argv[1])))
else:
    text, watched = schedule(days=1)
    report, received = run(text)
    assert received == watched and "Stalls        none" in report, report
    report, received = run(text, "--streams", "600")
    assert received < watched and "Peak streams  600 of 600" in report, report

    text, watched = schedule(days=1, is_mixed=True, passengers=2000)
    report, received = run(text)
    assert received == watched, report

    # A link of the size that the report shows is enough for nobody to stall.
    peak = re.search(r"Peak link +([\d,.]+) Mbps with no limit", report)[1].replace(",", "")
    report, received = run(text, "--link", f"{peak}Mbps")
    assert received == watched and "Stalls        none" in report, report

    # Showers bring stalls to such a link, and a fade of years takes no longer to simulate.
    report, received = run(text + rain(days=1), "--link", f"{peak}Mbps")
    assert received < watched and "Stalls        none" not in report, report
    report, received = run(text + f"link {20 * HOUR} 1kbps\nlink {2**56} full\n")
    assert received < watched and "Mbps as scheduled" in report, report

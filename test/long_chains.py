#!/usr/bin/env python3
# Checks that cutting a chain of days takes the built program no longer than cutting a short one.
import math
import os
import random
import resource
import subprocess

PAUSED_LISTENERS = """
show radio 336:00:00 128kbps
show talk 336:00:00 128kbps
0 ann start radio
0 bob start radio
0 bob pause
120:00:00 ann leave
120:00:00 cat start talk
120:00:00 dan start talk
120:00:00 dan pause
"""

REPORT = """\
Received      26.3 GB (26,265,600,000 bytes)
By satellite  26.3 GB (26,265,600,000 bytes)
Saved         0 B (0 bytes), or 0.0%
Stalls        none
Peak streams  1 with no limit
Peak link     0.2 Mbps with no limit
Peak memory   7.0 GB of 7.0 GB

Show   Received  By satellite  Saved  Share  Stalled
radio    6.9 GB        6.9 GB    0 B   0.0%  0:00:00
talk    19.4 GB       19.4 GB    0 B   0.0%  0:00:00

Memory   Saved  Share    Change  Stalled  Peak streams  Peak link
0 B        0 B   0.0%      +0 B  0:00:00             1   0.2 Mbps
7.0 GB     0 B   0.0%  as given  0:00:00             1   0.2 Mbps
10.5 GB    0 B   0.0%      +0 B  0:00:00             1   0.2 Mbps
14.0 GB    0 B   0.0%      +0 B  0:00:00             1   0.2 Mbps
26.3 GB    0 B   0.0%      +0 B  0:00:00             1   0.2 Mbps
28.0 GB    0 B   0.0%      +0 B  0:00:00             1   0.2 Mbps
Every gap fits in 26.3 GB (26,265,600,000 bytes), so more adds nothing.
"""


def run(text, memory, limit=600):
    """Returns the report, or fails if it takes over `limit` seconds of CPU time."""
    return subprocess.check_output(
        [os.environ["PROGRAM"], "--memory", memory],
        input=text,
        text=True,
        preexec_fn=lambda: resource.setrlimit(resource.RLIMIT_CPU, (limit, limit)),
    )


# With ample memory, no chain is ever cut. That gives a limit that suits this machine.
run(PAUSED_LISTENERS, "100G")
LIMIT = math.ceil(10 * resource.getrusage(resource.RUSAGE_CHILDREN).ru_utime)

# Dan's gap grows each second, and takes a chunk from the far end of Bob's chain.
assert run(PAUSED_LISTENERS, "7G", LIMIT) == REPORT
for memory in ["100M", "3G", "13G", "20G"]:
    run(PAUSED_LISTENERS, memory, LIMIT)

# The cut can come anywhere. Here Cat's gap doesn't fit, and Bob's keeps the rest of her chain, so
# it's cut in the middle and joined again each second. The news gives the chunks mixed sizes.
for other_show in ["", "show news 10"]:
    lines = ["show radio 500:00:00 128kbps", other_show, "100:00:00 cat start radio"]
    lines += ["0 ann start radio 200:00:00", "0 bob start radio 200:00:00", "0 bob pause"]
    run("\n".join(lines), "14400M", LIMIT)

# A viewer who lands in a chain cuts it too.
rng = random.Random(1)
seeks = [f"{time} eve seek {rng.randrange(time)}\n" for time in range(300_000, 400_000)]
run(PAUSED_LISTENERS + "0 eve start radio\n" + "".join(seeks), "100G", LIMIT)

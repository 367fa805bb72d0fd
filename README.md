# shipstream

A simulator that lets passengers watching the same show minutes apart share one satellite stream. It keeps a chain of chunks between each leading viewer and those following, spends a fixed memory on the shortest gaps, and reports the bytes saved, the stalls and what more memory would buy.

    stet build -o tmp/shipstream
    tmp/shipstream examples/evening.txt --memory 200M --streams 4

That prints:

    Received      12.8 GB (12,795,000,000 bytes)
    By satellite  8.0 GB (7,980,000,000 bytes)
    Saved         4.8 GB (4,815,000,000 bytes), or 37.6%
    Stalls        5 of 7 viewers, 0:12:30 in all, longest 0:00:01
    Peak streams  4 of 4
    Peak memory   180.0 MB of 200.0 MB

    Show  Received  By satellite     Saved  Share  Stalled
    film   10.3 GB        5.9 GB    4.4 GB  43.1%  0:05:00
    news    2.5 GB        2.1 GB  390.0 MB  15.5%  0:07:30

    Memory     Saved  Share     Change  Stalled  Peak streams
    0 B       2.4 GB  19.3%    -2.4 GB  1:19:59             4
    200.0 MB  4.8 GB  37.6%   as given  0:12:30             4
    300.0 MB  5.2 GB  40.7%  +409.5 MB  0:04:41             4
    400.0 MB  5.7 GB  44.1%  +855.0 MB  0:00:00             4
    800.0 MB  7.9 GB  61.4%    +3.1 GB  0:00:00             4
    900.0 MB  8.4 GB  65.0%    +3.6 GB  0:00:00             4
    Every gap fits in 900.0 MB (900,000,000 bytes), so more adds nothing.

| Option | Meaning |
|-|-|
| `--memory SIZE` | The buffer memory, such as `512M` or `2GiB`. Required. |
| `--streams N` | How many streams the link carries at once. Without it, nobody stalls. |
| `--chunk SIZE` | The size of one second of a show. The default, `500k`, is 4 Mbit/s. |
| `--compare SIZE` | An amount of memory to try, in place of 0, 1.5, 2 and 4 times `--memory`. It can be repeated. |
| `--viewers` | Also list each viewer's stalls. |
| `--groups` | Print a show's groups each time they change, leader first, in place of the report. |
| `--dump VIEWER` | Write the bytes that one viewer receives, in place of the report. |

With no file, it reads standard input. It exits with 2 if an option or the schedule is wrong.

## The schedule

    show NAME LENGTH
    TIME VIEWER start SHOW [POSITION]
    TIME VIEWER pause
    TIME VIEWER resume
    TIME VIEWER seek POSITION
    TIME VIEWER leave

Times, lengths and positions are whole seconds, written as `90`, `1:30` or `1:01:30`. A name is one word, and `#` starts a comment. Declare a show above the lines that use it. Events can be in any order, and those with the same time happen in the order of their lines.

## How it works

Time moves a second at a time, and a chunk is one second of a show. Viewers take their next chunk from memory if it's there, and otherwise need a stream, which they share with anyone at the same position.

A gap of 120 seconds costs 120 chunks and saves one stream, so each second the shortest gaps in all the shows get the memory, until one doesn't fit. A follower keeps their own stream until they reach the first chunk that was kept for them. Viewers who are joined by such gaps are a group, and every chunk outside the chosen gaps is released.

The shows' bytes are made up (src/content.stet). A report moves only each chunk's 16-byte header through the pool, so it can simulate more memory than the machine has. `--dump` moves whole chunks for every viewer, so give it a small `--chunk` on a large schedule.

`test/cruise.py 7` prints a week's schedule for 7,000 passengers, with 730,000 events and 130,000 hours of viewing. Its report, which is six simulations, took 43 seconds and 86 MB on four cores.

## What's proved, checked and tested

**Proved,** of the choice among any list of gaps (src/gaps.stet): the chosen gaps fit in the memory, none is chosen in place of a shorter one, and the choice stops early only because a shortest remaining gap doesn't fit. It always ends, and never panics. Finding the gaps and acting on the choice are only tested.

**Checked on every run,** with a panic if it's ever false: each chunk that's delivered has the header of the viewer's own show and position, the chunks kept after each second fit in the memory reserved, and the link carries no more streams than it has.

**Tested:** on random schedules, every second is compared with a plain model that has no chains or pool. That covers each viewer's bytes, how many chunks are held and fetched, the groups and who stalls. The model is checked in turn for keeping a chunk that everyone has passed, for stalling anyone while a stream is free, and for a stall as long in seconds as there are viewers. Scripts check the built program's bytes against shows that are made in Python, and that a day of a large cruise adds up.

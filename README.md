# shipstream

A simulator that lets passengers watching the same show minutes apart share one satellite stream. It keeps a chain of chunks between each leading viewer and those following, spends a fixed memory on the smallest gaps, and reports the bytes saved, the stalls, the link that it takes and what more memory would buy.

    stet build -o tmp/shipstream
    tmp/shipstream examples/evening.txt --memory 200M --streams 4

That prints:

    Received      12.8 GB (12,795,000,000 bytes)
    By satellite  8.0 GB (7,980,000,000 bytes)
    Saved         4.8 GB (4,815,000,000 bytes), or 37.6%
    Stalls        5 of 7 viewers, 0:12:30 in all, longest 0:00:01
    Peak streams  4 of 4
    Peak memory   180.0 MB of 200.0 MB

    Show  Received  By satellite     Saved  Share  Stalled
    film   10.3 GB        5.9 GB    4.4 GB  43.1%  0:05:00
    news    2.5 GB        2.1 GB  390.0 MB  15.5%  0:07:30

    Memory     Saved  Share     Change  Stalled  Peak streams
    0 B       2.4 GB  19.3%    -2.4 GB  1:19:59             4
    200.0 MB  4.8 GB  37.6%   as given  0:12:30             4
    300.0 MB  5.2 GB  40.7%  +409.5 MB  0:04:41             4
    400.0 MB  5.7 GB  44.1%  +855.0 MB  0:00:00             4
    800.0 MB  7.9 GB  61.4%    +3.1 GB  0:00:00             4
    900.0 MB  8.4 GB  65.0%    +3.6 GB  0:00:00             4
    Every gap fits in 900.0 MB (900,000,000 bytes), so more adds nothing.

| Option | Meaning |
|-|-|
| `--memory SIZE` | The buffer memory, such as `512M` or `2GiB`. Required. |
| `--streams N` | How many streams the link carries at once. |
| `--link RATE` | The most that the link carries in a second, such as `50Mbps`. Without this, `--streams` or `link` lines, nobody stalls. |
| `--chunk SIZE` | The size of one second of a show that has no rate. The default, `500k`, is 4 Mbps. |
| `--shortest-first` | Rank gaps by their length alone, and not by their bytes. |
| `--compare SIZE` | An amount of memory to try, in place of 0, 1.5, 2 and 4 times `--memory`. It can be repeated. |
| `--viewers` | Also list each viewer's stalls. The longest, here and in the summary, is the most seconds in a row that they stalled. |
| `--groups` | Print a show's groups each time they change, leader first, in place of the report. |
| `--dump VIEWER` | Write the bytes that one viewer receives, in place of the report. Their shows' chunks can be 1,000,000,000 bytes at most, which is 8Gbps. |

With no file, it reads standard input. It exits with 2 if an option or the schedule is wrong, if anyone starts a show whose rate exceeds `--link`, if the dumped viewer starts one whose chunk exceeds 1,000,000,000 bytes, or if the last `link` line would leave someone stalled for ever. If its output is lost, as on a full disk, it exits with 101, or with 2 for `--dump`.

## The schedule

    show NAME LENGTH [RATE]
    TIME VIEWER start SHOW [POSITION]
    TIME VIEWER pause
    TIME VIEWER resume
    TIME VIEWER seek POSITION
    TIME VIEWER leave
    link TIME RATE
    link TIME full

Times, lengths and positions are whole seconds, written as `90`, `1:30` or `1:01:30`. A rate is written as `128kbps`, `1.5Mbps` or `1Gbps`, and has to be a whole number of kbps, from 1kbps to 1000Gbps. A name is one word, and `#` starts a comment. A line, and any comment on it, ends at LF, CRLF or a bare CR, in any mix. Declare a show above the lines that use it. Events can be in any order, and those with the same time happen in the order of their lines.

From the TIME of a `link` line, the link carries at most its RATE, until the next such line by time. `full` lifts that limit, and the link is full before the first line. These lines can go anywhere, and of two with the same time, the later one holds.

## A mixed catalogue

examples/mixed.txt has two viewers for each of these shows:

    show concert 1:00:00 25Mbps
    show film 1:35:00 8Mbps
    show news 30:00
    show radio 2:00:00 128kbps

`tmp/shipstream examples/mixed.txt --memory 310M --link 60Mbps --compare 0` prints:

    Received      35.9 GB (35,930,400,000 bytes)
    By satellite  19.1 GB (19,120,025,000 bytes)
    Saved         16.8 GB (16,810,375,000 bytes), or 46.8%
    Stalls        5 of 8 viewers, 0:05:59 in all, longest 0:00:01
    Peak streams  5 with no limit
    Peak link     58.2 Mbps of 60.0 Mbps
    Peak memory   307.5 MB of 310.0 MB

    Show     Received  By satellite     Saved  Share  Stalled
    concert   22.5 GB       12.2 GB   10.3 GB  45.8%  0:02:40
    film      11.4 GB        5.8 GB    5.6 GB  48.9%  0:01:20
    news       1.8 GB      975.0 MB  825.0 MB  45.8%  0:01:59
    radio    230.4 MB      134.4 MB   96.0 MB  41.7%  0:00:00

    Memory      Saved  Share     Change  Stalled  Peak streams  Peak link
    0 B           0 B   0.0%   -16.8 GB  1:53:04             7  58.3 Mbps
    310.0 MB  16.8 GB  46.8%   as given  0:05:59             5  58.2 Mbps
    401.7 MB  17.6 GB  48.9%  +753.1 MB  0:00:00             5  58.2 Mbps
    Every gap fits in 401.7 MB (401,700,000 bytes), so more adds nothing.

"Peak link" is the busiest second, and appears when any show has a rate, the schedule has a `link` line or `--link` is given. It's rounded up to a tenth, so a run with no limits gives a link to buy on which nobody stalls. On a full link, the longest wait goes first, but a chunk that doesn't fit in what's left of the second is passed by any that does, so the radio above never stalls.

**When `--shortest-first` helps.** By default the gaps that take the fewest bytes go first, which is the least memory per stream saved. That suits a link that's short of streams. A gap's length alone is its memory per bit saved, so try `--shortest-first` when you pay by the Mbps and memory is tight. Here, with 310M and no `--link`, it bridges the concert's gap in place of the news's and the radio's. The saving goes from 23.9% to 46.5%, and the peak from 66.2 to 58.2 Mbps. It can also do worse, since choosing stops at the first gap that doesn't fit. With 150M, the concert's gap shuts out all the others, and the saving falls from 13.0% to 6.0%. It makes no difference if all the shows have one rate.

## A shower of rain

examples/rain.txt cuts the link to 2Mbps for ten minutes:

    show film 1:35:00 8Mbps
    show radio 2:00:00 128kbps

    link 20:30:00 2Mbps
    link 20:40:00 full

    20:00:00 ann start film
    20:04:00 bob start film
    20:10:00 cat start film

    20:00:00 dan start radio

`tmp/shipstream examples/rain.txt --memory 600M --compare 0 --viewers` prints:

    Received      17.2 GB (17,215,200,000 bytes)
    By satellite  6.4 GB (6,415,200,000 bytes)
    Saved         10.8 GB (10,800,000,000 bytes), or 62.7%
    Stalls        2 of 4 viewers, 0:16:00 in all, longest 0:10:00
    Peak streams  3 with no limit
    Peak link     16.2 Mbps as scheduled
    Peak memory   600.0 MB of 600.0 MB

    Show   Received  By satellite    Saved  Share  Stalled
    film    17.1 GB        6.3 GB  10.8 GB  63.2%  0:16:00
    radio  115.2 MB      115.2 MB      0 B   0.0%  0:00:00

    Memory      Saved  Share    Change  Stalled  Peak streams  Peak link
    0 B           0 B   0.0%  -10.8 GB  0:30:00             4  24.2 Mbps
    600.0 MB  10.8 GB  62.7%  as given  0:16:00             3  16.2 Mbps
    Every gap fits in 600.0 MB (600,000,000 bytes), so more adds nothing.

    Viewer  Watched  Stalled  Longest stall
    ann     1:35:00  0:10:00        0:10:00
    bob     1:35:00  0:06:00        0:06:00
    cat     1:35:00  0:00:00        0:00:00
    dan     2:00:00  0:00:00        0:00:00

The radio plays on, but the film's chunks don't fit, so Ann waits out the whole shower. Chunks that are in memory still play: Bob has four minutes of them before he catches up with her, and Cat has ten and never notices. With no memory, all three wait for ten minutes.

`--link` is still what you've bought. Each second carries the lesser of it and the line's rate, so you can try several links against the same weather. `--streams` applies as well.

If the link never recovers, and someone is left playing a show that no longer fits, the run is refused. Add a `link` line that ends the fade, or have the viewer leave. It's refused even if that happens in only one of the report's trials, such as the one with no memory. `--compare` gets round that, since it replaces the usual trials: `--memory 300M --compare 300M` tries just 300M and the amount that every gap fits in.

## How it works

Time moves a second at a time, and a chunk is one second of a show. Viewers take their next chunk from memory if it's there, and otherwise need a stream, which they share with anyone at the same position. Seconds in which nobody is playing are skipped, and those in which everyone is waiting out a fade are only counted, so years of either cost nothing.

A gap of 120 seconds costs 120 chunks and saves one stream, so each second the gaps that take the fewest bytes, in all the shows, get the memory, until one doesn't fit. A follower keeps their own stream until they reach the first chunk that was kept for them. Viewers who are joined by such gaps are a group, and every chunk outside the chosen gaps is released. When a chain loses part of its memory, or someone seeks into it, it's cut in the same short time however long it is.

The shows' bytes are made up (src/content.stet). A report moves only each chunk's 16-byte header through the pool, so it can simulate more memory than the machine has. A dump holds its buffers in real memory. It moves every viewer's chunks, up to the size of the largest that its own viewer needs, and can take all of `--memory` and a chunk for each stream. So give it a small `--chunk` or low rates on a large schedule. Only the dumped viewer's shows have to keep to its limit of 1,000,000,000 bytes a chunk, and the report and `--groups` have no such limit.

`test/cruise.py 7` prints a week's schedule for 7,000 passengers, with 730,000 events and 130,000 hours of viewing. Its report, which is six simulations, took 51 seconds and 84 MB on four cores. `test/cruise.py 7 mixed` gives its shows rates, and with `--link 4Gbps` that took 76 seconds. `test/cruise.py 7 mixed rain` adds a shower each hour, in 100,000 `link` lines, and takes about as long.

## What's proved, checked and tested

The numbers are those of the rules in NOTES.md. A *party* is the viewers who are playing the same second of a show, and so share a stream.

Three limits apply to every rule:
- The proofs cover every schedule, but only runs that don't panic. Just two steps are proved never to panic or loop for ever: choosing the gaps, and choosing who gets the link.
- They start from a schedule that has been read. Reading it and the options, turning rates and `--memory` into amounts of bytes, and where each event puts a viewer are only tested.
- They stop short of the output. The report, `--groups` and `--dump` are only tested.

| Rule | Proved | Only tested |
|-|-|-|
| 1. My own bytes | Each byte that a viewer is handed is right for their show and position, and each chunk moves them on by one second (src/viewer.stet). Chains keep their chunks in order, and no memory is lost or used by two chains at once (src/pool.stet, src/lane.stet). | That everyone who is playing and hasn't stalled does get a chunk, and that it's a whole one. |
| 2. The memory | After each second, the chunks held, each counted at its own show's size, fit in the memory (src/planner.stet, src/simulation.stet). | That during a second, the buffers have only one more chunk for each stream. That chunks of mixed sizes really take only their own bytes. |
| 3. Cheapest gaps first | Every gap is considered, at its true length and cost (src/lane_gaps.stet). They get memory smallest or shortest first, with the ties in NOTES.md, until one doesn't fit, and the rest are turned down (src/gaps.stet, src/planner.stet). A chain with no playing leader takes memory only for the chunks that it has. | That this choice is made each second, with all the memory and the ranking that you asked for, for playing viewers and then for paused ones. That the gap that doesn't fit keeps part of its chain. |
| 4. Prompt release | After each second, every chunk that's held is still ahead of a viewer in its group. Releasing the gaps that weren't chosen takes nothing from one that was (src/lane_memory.stet). | That no chunk is released too soon in any other way. That a show's last chunk isn't handed on to another group. Keeping track of who is paused, and where. |
| 5. The link's limits | Each second's limit is the lesser of `--link` and the `link` line in force. That's the latest to have begun, or the later of two with the same time (src/schedule.stet, src/simulation.stet). When too many bytes are wanted, the parties that are chosen fit the limits that the choice is given (src/link.stet). | That the choice is given that second's limits, and that just those who aren't chosen go without. So "no second carries too much" isn't proved, but it's checked on every run. |
| 5. Who stalls | Only those who need a stream are refused one. The longest wait goes first, though a smaller chunk may pass it when `--link` or a `link` line limits that second (src/simulation.stet). With the same exception, equal waits go by the party's size and then its stalls. When too many bytes are wanted, the choice leaves a party out only if those ahead leave it no stream or too little room (src/link.stet). Pausing, seeking, switching shows or leaving doesn't change a viewer's wait (src/viewer.stet). | That nobody stalls while there's a stream and room for them. That no wait lasts as many seconds as there are viewers, unless the link has faded below a show's rate. That nobody stalls for ever, since such a run is refused, as is a show that's too large for `--link`. Counting the waits, parties and stalls, also in the seconds that are skipped. |
| 6. The report | The simulation's count of peak memory is never above the memory. | All of its figures, and that they add up. |
| 7. The longest stall | Nothing. | That it's the most seconds in a row that one viewer stalled. |

**Checked on every run,** with a panic if it's ever false: the link carries no more streams than it has, and no more bytes in a second than its rate in that second, and the buffers never need room for more chunks than they were given. Each delivered chunk's header, and the chunks held after each second, are checked too, though they're proved. Tests trip each of these five checks.

**How it's tested:** on random schedules, with one rate, with a mix and in changing weather, every second is compared with a plain model that has no chains or pool. That covers each viewer's bytes, exactly which chunks are held and reserved, how many are fetched, the groups and who stalls. Rule 4 is also checked directly on the program's memory, with each last chunk judged by the group that played it. The limits on stalls and the longest one are checked by counting the chunks that it delivers. The report's bytes, shares and peaks, each show's stalls, and `--dump` are compared with the model through the whole command. For a mix of rates, that's the total bytes and the peak link, and in changing weather it's the trials' stalls and peaks. The rest is tested by examples. Scripts check the built program's bytes against shows that are made in Python, its groups, the largest chunk that can be dumped, its time on long chains, and that a day of a large cruise adds up, with and without rates and rain.

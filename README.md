# shipstream

On a cruise ship, many passengers start the same show a few minutes apart, and the satellite link can't carry it separately for each of them. If the ship keeps in memory what the first passenger has just watched, those who follow can play it from there, and one stream does for them all.

shipstream simulates that. You give it a schedule of who watches what, and an amount of memory. It tells you how many satellite bytes the sharing saves, how long passengers are kept waiting, and what more memory would buy.

## A first run

The file examples/evening.txt is a schedule. It declares two shows with their lengths, and then says what each viewer does and when:

    # Seven passengers and two shows, after dinner.
    show film 1:35:00
    show news 30:00

    20:00:00 ann start film
    20:02:00 bob start film
    20:05:00 cat start film
    20:20:00 dan start film

    20:10:00 eve start news
    20:11:00 fay start news
    20:15:00 gus start news

    20:30:00 bob pause
    20:34:00 bob resume
    20:25:00 fay seek 20:00
    21:00:00 ann leave

From this folder, build the program and run it with 200 MB of memory, on a link that carries four streams at once:

    stet build -o tmp/shipstream
    tmp/shipstream examples/evening.txt --memory 200M --streams 4

That prints:

    Received      12.8 GB (12,795,000,000 bytes)
    By satellite  8.0 GB (7,980,000,000 bytes)
    Saved         4.8 GB (4,815,000,000 bytes), or 37.6%
    Stalls        5 of 7 viewers, 0:12:30 in all, longest 0:00:01
    Peak streams  4 of 4
    Peak memory   180.0 MB of 200.0 MB

    Show  Received  By satellite     Saved  Share  Stalled
    film   10.3 GB        5.9 GB    4.4 GB  43.1%  0:05:00
    news    2.5 GB        2.1 GB  390.0 MB  15.5%  0:07:30

    Memory     Saved  Share     Change  Stalled  Peak streams
    0 B       2.4 GB  19.3%    -2.4 GB  1:19:59             4
    200.0 MB  4.8 GB  37.6%   as given  0:12:30             4
    300.0 MB  5.2 GB  40.7%  +409.5 MB  0:04:41             4
    400.0 MB  5.7 GB  44.1%  +855.0 MB  0:00:00             4
    800.0 MB  7.9 GB  61.4%    +3.1 GB  0:00:00             4
    900.0 MB  8.4 GB  65.0%    +3.6 GB  0:00:00             4
    Every gap fits in 900.0 MB (900,000,000 bytes), so more adds nothing.

The lines at the top are about the whole evening:
- The viewers **received** 12.8 GB, but only 8.0 GB of it came **by satellite**. The difference is what sharing **saved**.
- A viewer **stalls** in any second in which they want to play and the link has no room for them. Five viewers stalled, for twelve and a half minutes between them, but none for more than a second in a row.
- The **peaks** are the most streams and the most memory that were in use at once, beside what you gave.

The first table gives the same figures for each show. "Share" is the part of the bytes received that was saved.

Each row of the second table is a *trial*, which plays the same schedule with another amount of memory. "Change" is how much more or less it saves than yours. Here 400 MB would end the stalls, and there's no point in having more than 900 MB.

## How the sharing works

Time moves a second at a time. These words are used in the rest of this page and in the code:
- A **chunk** is one second of a show. A viewer takes their next chunk from memory if it's there. Otherwise they need a stream, which they share with anyone who is at the same position.
- A **gap** is the stretch of a show between a viewer, the follower, and the one ahead of them, their leader. Bob starts two minutes after Ann, so his gap is 120 chunks, or 60 MB.
- A **chain** is the chunks that are kept in memory for a gap. The leader adds to one end and the follower plays from the other. The follower keeps their own stream only until they reach the first chunk that was kept for them.
- A **group** is the viewers who are joined by gaps that have memory. Groups split and join as people pause, seek and leave.

A gap that has memory saves one stream, however long the gap is. So in each second, the gaps that take the fewest bytes get the memory, whichever shows they're in, until one doesn't fit. Any chunk that is left without memory is released. NOTES.md has the finer rules, such as how ties are broken.

## Options

| Option | Meaning |
|-|-|
| `--memory SIZE` | The buffer memory, such as `512M` or `2GiB`. Required. |
| `--streams N` | How many streams the link carries at once. |
| `--link RATE` | The most that the link carries in a second, such as `50Mbps`. Without this, `--streams` or `link` lines, nobody stalls. |
| `--chunk SIZE` | The size of one second of a show that has no rate. The default, `500k`, is 4 Mbps. |
| `--shortest-first` | Rank gaps by their length alone, and not by their bytes. |
| `--compare SIZE` | An amount of memory to try, in place of 0, 1.5, 2 and 4 times `--memory`. It can be repeated. |
| `--viewers` | Also list each viewer's stalls. The longest, here and in the summary, is the most seconds in a row that they stalled. |
| `--groups` | Print a show's groups each time they change, leader first, in place of the report. |
| `--dump VIEWER` | Write the bytes that one viewer receives, in place of the report. Their shows' chunks can be 1,000,000,000 bytes at most, which is 8Gbps. |

A size can end in `k`, `M` or `G`, which are powers of 1,000, and a chunk has to be at least 16 bytes. With no file, the schedule is read from standard input.

The program exits with 2 if it refuses a run. It does that if an option or the schedule is wrong, if anyone starts a show whose rate exceeds `--link`, if the dumped viewer starts one whose chunks are too large, or if someone would stall for ever. If its output is lost, as on a full disk, it exits with 101, or with 2 for `--dump`.

## Writing a schedule

Each line has one of these forms:

    show NAME LENGTH [RATE]
    TIME VIEWER start SHOW [POSITION]
    TIME VIEWER pause
    TIME VIEWER resume
    TIME VIEWER seek POSITION
    TIME VIEWER leave
    link TIME RATE
    link TIME full

Times, lengths and positions are whole seconds, written as `90`, `1:30` or `1:01:30`. A rate is written as `128kbps`, `1.5Mbps` or `1Gbps`, and has to be a whole number of kbps, from 1kbps to 1000Gbps. A name is one word. Declare a show above the lines that use it. Events can be in any order, and those with the same time happen in the order of their lines.

`#` starts a comment, even inside a word. So `0 ann start ep#2` starts the show `ep`, with no warning. A line, and any comment on it, ends at LF, CRLF or a bare CR, in any mix.

A `link` line describes a *fade*, in which the link slows down, as it does in rain. From its TIME, the link carries at most its RATE, until the next such line by time. `full` lifts that limit, and the link is full before the first line. These lines can go anywhere, and of two with the same time, the later one holds.

## Shows with different rates

examples/mixed.txt has two viewers for each of these shows:

    show concert 1:00:00 25Mbps
    show film 1:35:00 8Mbps
    show news 30:00
    show radio 2:00:00 128kbps

`tmp/shipstream examples/mixed.txt --memory 310M --link 60Mbps --compare 0` prints:

    Received      35.9 GB (35,930,400,000 bytes)
    By satellite  19.1 GB (19,120,025,000 bytes)
    Saved         16.8 GB (16,810,375,000 bytes), or 46.8%
    Stalls        5 of 8 viewers, 0:05:59 in all, longest 0:00:01
    Peak streams  5 with no limit
    Peak link     58.2 Mbps of 60.0 Mbps
    Peak memory   307.5 MB of 310.0 MB

    Show     Received  By satellite     Saved  Share  Stalled
    concert   22.5 GB       12.2 GB   10.3 GB  45.8%  0:02:40
    film      11.4 GB        5.8 GB    5.6 GB  48.9%  0:01:20
    news       1.8 GB      975.0 MB  825.0 MB  45.8%  0:01:59
    radio    230.4 MB      134.4 MB   96.0 MB  41.7%  0:00:00

    Memory      Saved  Share     Change  Stalled  Peak streams  Peak link
    0 B           0 B   0.0%   -16.8 GB  1:53:04             7  58.3 Mbps
    310.0 MB  16.8 GB  46.8%   as given  0:05:59             5  58.2 Mbps
    401.7 MB  17.6 GB  48.9%  +753.1 MB  0:00:00             5  58.2 Mbps
    Every gap fits in 401.7 MB (401,700,000 bytes), so more adds nothing.

"Peak link" is the link's busiest second. It appears when any show has a rate, the schedule has a `link` line or `--link` is given. It's rounded up to a tenth, so a run with no limits tells you a link to buy on which nobody stalls. The `--link` that you gave is rounded up in the same way, so `--link 1.544Mbps` is shown as "of 1.6 Mbps", though it carries only 1.544.

On a full link, whoever has waited longest goes first. But a chunk that doesn't fit in what's left of the second is passed by any that does, so the radio above never stalls.

**When `--shortest-first` helps.** By default the gaps that take the fewest bytes go first, which is the least memory per stream saved. That suits a link that's short of streams. A gap's length alone is its memory per bit saved, so try `--shortest-first` when you pay by the Mbps and memory is tight. Here, with 310M and no `--link`, it bridges the concert's gap in place of the news's and the radio's. The saving goes from 23.9% to 46.5%, and the peak from 66.2 to 58.2 Mbps. It can also do worse, since choosing stops at the first gap that doesn't fit. With 150M, the concert's gap shuts out all the others, and the saving falls from 13.0% to 6.0%. It makes no difference if all the shows have one rate.

## A shower of rain

examples/rain.txt cuts the link to 2Mbps for ten minutes:

    show film 1:35:00 8Mbps
    show radio 2:00:00 128kbps

    link 20:30:00 2Mbps
    link 20:40:00 full

    20:00:00 ann start film
    20:04:00 bob start film
    20:10:00 cat start film

    20:00:00 dan start radio

`tmp/shipstream examples/rain.txt --memory 600M --compare 0 --viewers` prints:

    Received      17.2 GB (17,215,200,000 bytes)
    By satellite  6.4 GB (6,415,200,000 bytes)
    Saved         10.8 GB (10,800,000,000 bytes), or 62.7%
    Stalls        2 of 4 viewers, 0:16:00 in all, longest 0:10:00
    Peak streams  3 with no limit
    Peak link     16.2 Mbps as scheduled
    Peak memory   600.0 MB of 600.0 MB

    Show   Received  By satellite    Saved  Share  Stalled
    film    17.1 GB        6.3 GB  10.8 GB  63.2%  0:16:00
    radio  115.2 MB      115.2 MB      0 B   0.0%  0:00:00

    Memory      Saved  Share    Change  Stalled  Peak streams  Peak link
    0 B           0 B   0.0%  -10.8 GB  0:30:00             4  24.2 Mbps
    600.0 MB  10.8 GB  62.7%  as given  0:16:00             3  16.2 Mbps
    Every gap fits in 600.0 MB (600,000,000 bytes), so more adds nothing.

    Viewer  Watched  Stalled  Longest stall
    ann     1:35:00  0:10:00        0:10:00
    bob     1:35:00  0:06:00        0:06:00
    cat     1:35:00  0:00:00        0:00:00
    dan     2:00:00  0:00:00        0:00:00

The radio plays on, but the film's chunks don't fit, so Ann waits out the whole shower. Chunks that are in memory still play: Bob has four minutes of them before he catches up with her, and Cat has ten and never notices. With no memory, all three wait for ten minutes.

`--link` is still what you've bought. Each second carries the lesser of it and the line's rate, so you can try several links against the same weather. `--streams` applies as well.

If the link never recovers, and someone is left playing a show that no longer fits, the run is refused. Add a `link` line that ends the fade, or have the viewer leave. It's refused even if that happens in only one of the report's trials, such as the one with no memory. `--compare` gets round that, since it replaces the usual trials: `--memory 300M --compare 300M` tries just 300M and the amount that every gap fits in.

## Dumps

The shows' bytes are made up, by src/content.stet, and `--dump` lets you check that a viewer gets the right ones. A report keeps only the first 16 bytes of each chunk, so it can simulate more memory than the machine has. A dump is much more costly, in two ways:
- It holds its buffers in real memory. It stores every viewer's chunks, up to the size of the largest that its own viewer needs, so it can take all of `--memory` and a chunk for each stream.
- It runs to the end of the schedule, even after its viewer has left.

So give it a small `--chunk` or low rates on a large schedule. Only the dumped viewer's shows have to keep to its limit of 1,000,000,000 bytes a chunk, and the report and `--groups` have no such limit.

## How long it takes

`test/cruise.py 7` prints a week's schedule for 7,000 passengers, with 730,000 events and 130,000 hours of viewing. These are the times for its report, which is six simulations, with `--memory 32G` on four cores. Each run took less than 100 MB of real memory.

| Schedule | What it adds | Other options | Time |
|-|-|-|-|
| `test/cruise.py 7` | | | 60 s |
| `test/cruise.py 7 mixed` | The shows have rates. | `--link 4Gbps` | 110 s |
| `test/cruise.py 7 mixed rain` | There's also a shower each hour, in 100,000 `link` lines. | `--link 4Gbps` | 100 s |

Seconds in which nobody is playing are skipped, and those in which everyone is waiting out a fade are only counted, so years of either cost nothing. A chain that's days long takes no longer to cut in two than a short one.

## What's proved and what's only tested

`stet prove` checks the proofs, and `stet test --scripts` runs the tests. A proof covers every schedule, but they all have three limits:
- They cover only runs that don't crash. Just two steps are proved never to crash or loop for ever: choosing the gaps, and choosing who gets the link.
- They start from a schedule that has been read. Reading it and the options, turning rates and `--memory` into bytes, and where each event puts a viewer are only tested.
- They stop short of the output. The report, `--groups`, `--dump` and the refusals are only tested.

### Each viewer gets their own bytes
It's proved that every byte that a viewer is handed is right for their show and position, and that each chunk moves them on by one second. It's also proved that chains keep their chunks in order, and that no memory is lost or used by two chains at once.

It's only tested that everyone who is playing and hasn't stalled does get a chunk, and that it's a whole one.

### The buffers fit in the memory
It's proved that after each second the chunks that are held fit in the memory, with each counted at its own show's size. The simulation's count of peak memory is proved never to be above it either.

It's only tested that during a second the buffers have just one more chunk for each stream, and that chunks of mixed sizes really take only their own bytes.

### The cheapest gaps get the memory
It's proved that when gaps are chosen, every one is considered at its true length and cost. They get memory in order until one doesn't fit, and the rest are turned down. Of two that rank the same, one that already has a chain goes first, then the earlier show, and then the earlier position. A chain whose leader has stopped playing takes memory only for the chunks that it has.

It's only tested that this choice is made in every second, with all of your memory and the ranking that you asked for, first for playing viewers and then for paused ones. It's also only tested that the gap that doesn't fit keeps part of its chain.

### Chunks are released promptly
It's proved that after each second, every chunk that's held is still ahead of a viewer in its group. It's also proved that releasing the gaps that weren't chosen takes nothing from one that was.

It's only tested that no chunk is released too soon in some other way, and that a show's last chunk isn't handed on to another group. Keeping track of who is paused, and where, is only tested too.

### The link isn't overloaded
It's proved that each second's limit is the lesser of `--link` and the `link` line that's in force. When too many bytes are wanted, the viewers who are chosen are proved to fit the limits that the choice is given.

It's only tested that the choice is given that second's limits, and that just those who aren't chosen go without. So it isn't proved that no second carries too much, but that's checked on every run.

### Stalls are fair
Viewers who need the same chunk share a stream, so they queue for the link as one party. These things are proved:
- Only a party that needs a stream is refused one.
- The party that has waited longest for a chunk goes first. The one exception is that a smaller chunk may pass it, when `--link` or a `link` line limits that second.
- With the same exception, the choice breaks a tie by the parties' sizes and then by their stalls so far.
- When too many bytes are wanted, the choice leaves a party out only if those ahead of it leave no stream or too little room.
- Pausing, seeking, switching shows or leaving doesn't change how long a viewer has waited.

These things are only tested:
- Nobody stalls while there's a stream and room for them.
- No wait lasts as many seconds as there are viewers, unless the link has faded below a show's rate.
- Nobody stalls for ever, since such a run is refused.
- The waits, the parties' sizes and the stalls are counted correctly, even in the seconds that are skipped.

### The report adds up
The report's figures are only tested. That includes that they add up, and that the longest stall is the most seconds in a row that one viewer stalled.

### What's checked on every run
The program stops with a panic if the link carries more streams than it has, if it carries more bytes in a second than its rate, or if the buffers need room for more chunks than they were given. It also checks that each chunk that it delivers is for the right show and position, and that no chunk is kept outside the chosen gaps, though those two are proved. Tests trip each of these five checks.

### How it's tested
On random schedules, with one rate, with a mix and with fades, every second is compared with a slow, plain model of the rules. That covers each viewer's bytes, exactly which chunks are held and reserved, how many are fetched, the groups and who stalls. Other tests don't rely on the model. They look in the program's memory for chunks that should have been released, and count stalls from the chunks that it delivers.

The whole command is compared with the model too, on the report's bytes, shares and peaks, each show's stalls and `--dump`. With a mix of rates that covers the total bytes and the peak link, and with fades it covers the trials' stalls and peaks. The rest is tested by examples.

The scripts in test/ run the built program. They check its bytes against shows that are made in Python, its groups, the largest chunk that can be dumped, its time on long chains, and that a day of a large cruise adds up, with and without rates and rain.

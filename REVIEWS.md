# Reviews

## 2027-01-07, at af3ab75

No wrong answer was found. There's one bug, of speed, on a rare kind of schedule.

### What was tried
- 48,000 small random schedules, with mixed rates, pauses, seeks, `--streams`, `--link`, `link` lines and both rankings. Each was compared with a throwaway Python model that plays every second. The bytes received, fetched and saved, each viewer's stalls, the refusals, and the order and sizes of the chunks in `--dump` all agreed. "Every gap fits in" was always enough, and `--groups` was the same with a `link` line for every second. The model follows NOTES.md and src/model.tests, so it would share a mistake in the rules.
- README's examples, odd sizes and rates, times and chunks near 2^56, names such as `link` and `show`, control characters in names, CRLF, an empty file, a folder, a file given twice over, the program piped into itself, and a full disk.
- 100,000 viewers in step (3 s), 50,000 shows (1 s), and README's week of cruising in the rain (113 s). 1,000 viewers who never leave, on `--link 50Mbps`, took 53 s, but that run lasts for days of ship's time.

### Bug: two paused listeners on cruise-long channels take minutes
    show radio 336:00:00 128kbps
    show talk 336:00:00 128kbps
    0 ann start radio
    0 bob start radio
    0 bob pause
    120:00:00 ann leave
    120:00:00 cat start talk
    120:00:00 dan start talk
    120:00:00 dan pause

These are two channels that run for a fortnight, each with a listener who pauses and never comes back.

- **Right answer:** the report in a second or so. With `--memory 100G` the same schedule takes 0.7 s, and with `--memory 100M` 1.3 s.
- **What it did:** with `--memory 7G` it took 166 s. The figures look right. Schedules of this shape, with about enough memory for Bob's gap alone, took 0.8 s for shows of one day, 2.6 s for two, 10 s for four and 30 s for seven. So shows of ordinary length don't suffer.

### For the owner to decide
NOTES.md or README.md allows each of these, but they could hurt.

1. **A trial that you didn't ask for can refuse the whole report.** This is NOTES.md's open question. With `--memory 300M`, nobody stalls in the schedule below, yet it exits with 2, since Bob would be stranded with no memory. That's just the case in which the buffers help most. `--compare 300M` gets the report, but the error doesn't say so. Should just that row be marked?

        show film 1:00:00 8Mbps
        0 ann start film
        4:00 bob start film
        link 1:00:00 2Mbps

2. **In a fade, a show that can't play keeps memory from one that can.** With `--memory 100M`, Cat and Dan below stall for 1:45:00 in all and share nothing, since 60 MB is reserved for Bob's gap, which stays empty until the fade ends. Without Bob's line, they stall for 0:09:59. Should a gap that can't be filled give way?

        show film 1:00:00 8Mbps
        show news 1:00:00 2Mbps
        0 ann start film
        2:00 bob start film
        10:00 cat start news
        15:00 dan start news
        link 1:00 2Mbps
        link 2:00:00 full

3. **A gap that lasts a second can wipe out a ten-minute chain.** With `--memory 300M`, Ann and Bob below save 1.5 GB by themselves. Cat and Dan's one second of viewing cuts that to 1.2 GB. Should a chain go only as the better gap really fills?

        show film 1:00:00
        show news 30:00
        0 ann start film
        10:00 bob start film
        20:00 cat start news
        20:00 dan start news 9:59
        20:01 cat leave
        20:01 dan leave

4. **`#` starts a comment even inside a word.** If a show `ep` is declared, `0 ann start ep#2` plays it with no warning. And a file whose lines end in a bare CR is one line, so if it begins with a comment, the report is all zeros, with exit 0.
5. **The link that you bought is rounded up too.** `--link 1.544Mbps` is shown as "of 1.6 Mbps", which is more than it carries.

## 2027-01-07, second review, at 7507f8e

There's one bug: a show's last chunk can outlast its group, which breaks rule 4. The first review's bug and questions still stand, as the code hasn't changed.

### What was tried
The first review's model shared the program's rules, so this one used checks that don't.
- SPEC.md's rule on releasing chunks, worked by hand against `--groups` and the bytes saved. That found the bug.
- 20,000 random schedules. Of the 19,000 that weren't refused for an endless fade, each gave the same report with its lines shuffled and its times moved to near 2^56. The "Every gap fits in" amount did as well as 70 PB, and the viewers' stalls added up to the shows'. None was refused for the sake of the unlimited trial alone.
- 6,800 schedules with no limit on the link, against a count made from the viewers' positions alone. The bytes received always agreed. With ample memory, so did the bytes fetched in the 2,500 in which nobody reaches a show's end. A third of the others differed. The four that I read were each one last chunk, fetched in the very second that its follower arrived, which NOTES.md allows.
- 27 ways to write a size, and `--groups` on a day's cruise (12 s). README's week took 54 s, and 211 s with each `leave` changed to `pause`, as when passengers walk away.

### Bug: a show's last chunk is kept after its group's last viewer has passed it
    show film 1:00:00
    show news 2:00:00
    0 ann start film
    1:00 bob start film
    11:00 cat start film
    0 dan start news
    10:00 eve start news

Run it with `--memory 300M`. `--groups` shows `[ann bob] [cat]` and then `[bob] [cat]`, so Cat is never in Bob's group.

- **Right answer:** 3,540,500,000 bytes saved. SPEC.md says "A chunk is released as soon as its group's last viewer has passed it", and README.md says that "a show's last chunk isn't handed on to another group". Bob passes the film's last chunk at 1:00:59, so the memory is then empty, and Eve's gap of 300 MB fits.
- **What it did:** 3,241,000,000 bytes saved, with exit 0. It kept that chunk for ten minutes and played it to Cat. That shut out Eve's gap, so `[dan eve]` appears at 1:10:59 in place of 1:00:59.
- **How much it matters:** usually it's one chunk, and it costs more only when that chunk keeps another gap from fitting, as here. With just the film's four lines and `--memory 100M`, it saves 1,770,500,000 bytes in place of 1,770,000,000. NOTES.md's line on last chunks covers only a viewer who *fetches* one, and Bob gets his from memory. src/model.tests has the same rule as the program.

### For the owner to decide
NOTES.md or README.md allows each of these, but they could hurt.

1. **A gap is charged for memory that it could never fill, so the report can tell you to buy too much.** Ann has 35 minutes left when Bob starts, so the chain can never hold more than 1.05 GB. Yet `--memory 1100M` saves nothing, and nor does 1799M. The report says "Every gap fits in 1.8 GB". Should a gap cost no more than what its leader has left to play?

        show film 1:35:00
        0 ann start film
        1:00:00 bob start film

2. **A pause of one second can lose most of your chain to a worse gap.** With `--memory 300M`, Bob's pause below lets Dan's gap reserve 270 MB for that second. Bob loses four of his five minutes, Dan gains nothing, and 120.5 MB less is saved. Should a chain survive a short pause?

        show film 2:00:00
        show news 2:00:00
        0 ann start film
        5:00 bob start film
        0 cat start news
        9:00 dan start news
        30:00 bob pause
        30:01 bob resume

3. **Stalls on different days can be reported as one.** Ann gives up after nine minutes of rain, and waits ten the next day. The report says "longest 0:19:00", though no shower lasts over ten minutes. Should leaving end a stall in the report, even if it keeps her place in the queue?

        show film 1:00:00 8Mbps
        link 0 2Mbps
        link 10:00 full
        link 24:00:00 2Mbps
        link 24:10:00 full
        0 ann start film
        9:00 ann leave
        24:00:00 ann start film

4. **`--dump` goes on after its viewer has left for good.** Ann watches ten seconds of an hour's film, and then 100 others start it, 20 seconds apart. `--memory 0 --dump ann` takes 51 s to write her 5 MB, where the report takes 0.02 s. Should it stop once she can receive no more?

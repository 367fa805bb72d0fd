# Reviews

## 2027-01-07, at af3ab75

No wrong answer was found. There's one bug, of speed, on a rare kind of schedule.

### What was tried
- 48,000 small random schedules, with mixed rates, pauses, seeks, `--streams`, `--link`, `link` lines and both rankings. Each was compared with a throwaway Python model that plays every second. The bytes received, fetched and saved, each viewer's stalls, the refusals, and the order and sizes of the chunks in `--dump` all agreed. "Every gap fits in" was always enough, and `--groups` was the same with a `link` line for every second. The model follows NOTES.md and src/model.tests, so it would share a mistake in the rules.
- README's examples, odd sizes and rates, times and chunks near 2^56, names such as `link` and `show`, control characters in names, CRLF, an empty file, a folder, a file given twice over, the program piped into itself, and a full disk.
- 100,000 viewers in step (3 s), 50,000 shows (1 s), and README's week of cruising in the rain (113 s). 1,000 viewers who never leave, on `--link 50Mbps`, took 53 s, but that run lasts for days of ship's time.

### Bug: two paused listeners on cruise-long channels take minutes
    show radio 336:00:00 128kbps
    show talk 336:00:00 128kbps
    0 ann start radio
    0 bob start radio
    0 bob pause
    120:00:00 ann leave
    120:00:00 cat start talk
    120:00:00 dan start talk
    120:00:00 dan pause

These are two channels that run for a fortnight, each with a listener who pauses and never comes back.

- **Right answer:** the report in a second or so. With `--memory 100G` the same schedule takes 0.7 s, and with `--memory 100M` 1.3 s.
- **What it did:** with `--memory 7G` it took 166 s. The figures look right. Schedules of this shape, with about enough memory for Bob's gap alone, took 0.8 s for shows of one day, 2.6 s for two, 10 s for four and 30 s for seven. So shows of ordinary length don't suffer.

### For the owner to decide
NOTES.md or README.md allows each of these, but they could hurt.

1. **A trial that you didn't ask for can refuse the whole report.** This is NOTES.md's open question. With `--memory 300M`, nobody stalls in the schedule below, yet it exits with 2, since Bob would be stranded with no memory. That's just the case in which the buffers help most. `--compare 300M` gets the report, but the error doesn't say so. Should just that row be marked?

        show film 1:00:00 8Mbps
        0 ann start film
        4:00 bob start film
        link 1:00:00 2Mbps

2. **In a fade, a show that can't play keeps memory from one that can.** With `--memory 100M`, Cat and Dan below stall for 1:45:00 in all and share nothing, since 60 MB is reserved for Bob's gap, which stays empty until the fade ends. Without Bob's line, they stall for 0:09:59. Should a gap that can't be filled give way?

        show film 1:00:00 8Mbps
        show news 1:00:00 2Mbps
        0 ann start film
        2:00 bob start film
        10:00 cat start news
        15:00 dan start news
        link 1:00 2Mbps
        link 2:00:00 full

3. **A gap that lasts a second can wipe out a ten-minute chain.** With `--memory 300M`, Ann and Bob below save 1.5 GB by themselves. Cat and Dan's one second of viewing cuts that to 1.2 GB. Should a chain go only as the better gap really fills?

        show film 1:00:00
        show news 30:00
        0 ann start film
        10:00 bob start film
        20:00 cat start news
        20:00 dan start news 9:59
        20:01 cat leave
        20:01 dan leave

4. **`#` starts a comment even inside a word.** If a show `ep` is declared, `0 ann start ep#2` plays it with no warning. And a file whose lines end in a bare CR is one line, so if it begins with a comment, the report is all zeros, with exit 0.
5. **The link that you bought is rounded up too.** `--link 1.544Mbps` is shown as "of 1.6 Mbps", which is more than it carries.

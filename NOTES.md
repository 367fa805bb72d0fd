# Notes

README.md explains the words that are used here. Comments in the code cite the numbered rules.

## Rules that must always hold
1. I get exactly the bytes of my show, from my own position and in whole chunks of its size, whatever anyone else does.
2. The buffers never hold more bytes than the memory that I gave them, whatever the mix of shows. The chunk that each stream is receiving doesn't count.
3. Gaps that cost less memory per stream saved are chosen first: that's their whole length times their show's chunk size, or with `--shortest-first` their length alone. Choosing stops only at a gap that doesn't fit, and then even if a later one would.
4. A chunk is released as soon as its group's last viewer has passed it. That includes a show's last chunk, whether it was played from the satellite or from memory. That second's events come first, so the group is whoever the gaps that were last chosen still join to those who play it. Someone who leaves in that second, or starts or seeks to a position behind those gaps, isn't in it.
5. The link never carries more streams than I gave it, or more bytes than its rate in that second: the lesser of `--link` and the `link` line that's in force. I stall only when that rate, or those ahead of me, left no stream or too little room for my chunk, and never for ever, however large my show's rate.
6. The report adds up: the bytes saved are those that viewers received, less those that crossed the link. Each chunk counts at its own show's size.
7. My longest stall is one unbroken run of stalled seconds, which can include those before a show's first chunk. Any second in which I don't stall ends it, as when I'm paused or away. Seeking or switching shows doesn't, if I stall on without a break.

## Other rules that a user would notice

### Memory
- Of two gaps that rank the same, one that already has a chain (two chunks or more) goes first. After that it's the show that was declared first, and then the earlier position.
- A paused viewer's gap gets only the memory that the playing viewers' gaps leave over, and is ranked in the same way. A stalled viewer counts as playing, so their gaps keep their memory through a fade.
- A better gap takes a worse one's memory at once, however briefly it lasts. More memory can occasionally save less, and the report then shows a negative change.
- A chosen gap behind a playing leader has its whole length reserved at once, though its chain takes that long to fill, and the show may end first. So peak memory, which counts the chunks held, can be below what had to be reserved.
- When a leader leaves, pauses, seeks or finishes, the chain behind them stays, and competes as a gap from the follower to its end. It can't grow, so it takes memory only for the chunks that it has.
- The first gap that doesn't fit isn't filled, but keeps the follower's end of its chain, in whole chunks of its show. Behind a playing leader, that's the chunks that are no further from the follower than the room would reach. With no leader, it's as many as fit.
- Nothing is kept for a viewer who hasn't started yet, or who might seek back.
- Every amount of memory is rounded down to a multiple of the largest size that divides every declared show's chunk, or of `--chunk` if there are no shows. The report's 1.5, 2 and 4 times are of the rounded amount.

### Viewers
- The link goes first to the longest wait, then to the larger party of viewers who need the same chunk, and then to the most stalled seconds so far. A wait is the seconds that a viewer has stalled since their last chunk. Only a chunk ends it, so they keep their place in the queue if they pause, seek, switch shows, or leave and come back.
- Events keep their times whatever the stalls, so a viewer who stalls sees less before they leave. Stalls also bunch viewers together, which saves bytes. So with `--streams`, `--link` or `link` lines, compare amounts of memory by their stalls as well.
- `start` switches shows for someone who is already watching. A second `pause` or `resume` does nothing, and a viewer who seeks while paused stays paused. A viewer who has reached the end can seek back, until they leave.
- The run ends when there are no more events and nobody is playing, even if someone is still paused or there are `link` lines to come.

### Refusals
A run that's refused prints nothing but one error, which is the first of these that applies. A show counts as started even if it's only started at its very end.
1. An option is wrong, or the schedule can't be read.
2. The schedule has a mistake, and the error names its line. That includes any event but `start` for someone who isn't watching, a position past the end, and the show that takes the total over 2^56 seconds, which is over two billion years. If any show has a rate, the total is also limited to 2^56 bytes, counting those that use `--chunk`.
3. The dumped viewer starts a show whose chunks are too large for `--dump`. The error names the limit and the first such show that they start, by time.
4. Someone starts a show whose chunks are too large for `--link`, whether by its rate or by `--chunk`, and whatever the `link` lines say. The error names the first such show to be started.
5. Someone would really stall for ever: after every event and `link` line, they're still playing and need a chunk that isn't in memory and doesn't fit the link. That refuses `--groups` and `--dump` too, whoever is dumped. The error names the last `link` line, the viewer and the show, and the amount of memory if it's only in one of the report's other trials.
6. The schedule doesn't have the viewer that `--dump` names.

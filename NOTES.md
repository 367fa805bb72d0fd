# Notes

## Open questions about the spec
- Is a follower still in the group if they seek back beyond its gaps in the very second that its leader plays a show's last chunk? For now they aren't, like someone who starts in that second, so that chunk is released and they fetch it themselves.

## Rules that must always hold
1. I get exactly the bytes of my show, from my own position and in whole chunks of its size, whatever anyone else does.
2. The buffers never hold more bytes than the memory that I gave them, whatever the mix of shows.
3. Gaps that cost less memory per stream saved are chosen first: that's their whole length times their show's chunk size, or with `--shortest-first` their length alone. The next one is turned down only if it doesn't fit.
4. A chunk is released as soon as its group's last viewer has passed it, a show's last chunk included.
5. The link never carries more streams than I gave it, or more bytes than its rate in that second: the lesser of `--link` and the `link` line that's in force. I stall only when that rate, or those ahead of me, left no stream or too little room for my chunk, and never for ever, however large my show's rate.
6. The report adds up: the bytes saved are those that viewers received, less those that crossed the link. Each chunk counts at its own show's size.
7. My longest stall is one unbroken run of stalled seconds.

## Other rules that a user would notice
- A paused viewer's gap gets only the memory that the playing viewers' gaps leave over. Those gaps are ranked in the same way.
- A better gap takes a worse one's memory at once, however briefly it lasts.
- Choosing stops at the first gap that doesn't fit, even if a later one would. That gap isn't filled.
- The chunk that each stream is receiving doesn't count toward the memory.
- Of two gaps that rank the same, one that already has a chain (two chunks or more) goes first. After that it's the show that was declared first, and then the earlier position.
- A chosen gap behind a playing leader has its whole length reserved at once, though its chain takes that long to fill. So peak memory, which counts the chunks held, can be below what had to be reserved.
- The first gap that doesn't fit keeps the follower's end of its chain, in whole chunks of its show. Behind a playing leader, that's the chunks that are no further from the follower than the room would reach. With no leader, it's as many as fit.
- When a leader leaves, pauses, seeks or finishes, the chain behind them stays, and competes as a gap from the follower to its end. It can't grow, so it takes memory only for the chunks that it has.
- When viewers play a show's last chunk, from the satellite or from memory, it stays only if someone in their group still needs it. That second's events come first, so the group is whoever the gaps that were last chosen still join to them. Someone who has just left, or gone back beyond those gaps, isn't in it.
- Nothing is kept for a viewer who hasn't started yet, or who might seek back.
- The link goes first to those who have waited longest. Of viewers who have waited equally long, the larger party goes first, and then the one with the most stalls so far.
- Waiting for a show's first chunk counts as a stall. Any second in which a viewer doesn't stall ends their stall, as when they're paused or away. Seeking or switching shows doesn't, if they stall on without a break.
- Only a chunk ends a wait for the link, so a viewer who pauses, seeks, switches shows or leaves and comes back keeps their place in the queue.
- Events keep their times whatever the stalls, so a viewer who stalls sees less before they leave. Stalls also bunch viewers together, which saves bytes. So with `--streams`, `--link` or `link` lines, compare amounts of memory by their stalls as well.
- More memory can occasionally save less, and the report then shows a negative change.
- `start` switches shows for someone who is already watching. A second `pause` or `resume` does nothing, and a viewer who seeks while paused stays paused.
- A viewer who has reached the end can seek back, until they leave. Any event but `start` for someone who isn't watching is an error, as is a position past the end.
- The run ends when there are no more events and nobody is playing, even if someone is still paused or there are `link` lines to come.
- A show that exceeds the last `link` line's rate is refused only if someone would really stall for ever: after every event, they're still playing and need a chunk that isn't in memory. One of the report's trials is enough. Nothing is printed but the error, which names that line, the viewer and the show, and the amount of memory if it's only in one of the report's other trials. `--groups` and `--dump` are refused too, whoever is dumped.
- A viewer who is stalled by a fade is still playing, so the gaps ahead of and behind them keep their claim on the memory.
- `--link` also refuses a show with no rate, if `--chunk` is too large for it, and a show that's only started at its very end. It names the first such show to be started. It does so whatever the `link` lines say.
- A dump whose chunks are too large writes nothing, and its error names the limit and the first such show that the viewer starts, by time. That includes a show that's only started at its very end. It comes before any refusal for the link.
- Every amount of memory is rounded down to a multiple of the largest size that divides every declared show's chunk, or of `--chunk` if there are no shows. The report's 1.5, 2 and 4 times are of the rounded amount.
- A chunk is at least 16 bytes. `k`, `M` and `G` are powers of 1,000.
- The shows can last 2^56 seconds in all, which is over two billion years. If any has a rate, they can also come to 2^56 bytes at most, counting those that use `--chunk`. A schedule with more is refused, at the line that takes it over.

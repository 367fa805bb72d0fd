# Notes

## Open questions about the spec
- **Can shows have different bitrates?** Here they all have the same one. With mixed bitrates, "the gaps that save the most bandwidth" and "less memory per stream saved" would pick different gaps. With one bitrate they agree: every gap saves one stream, so the shortest goes first.
- **Does a paused viewer's gap deserve memory?** It saves no stream until they resume, so here it gets only what the playing viewers' gaps leave over.
- **Who stalls when the link is full?** Here the streams go to those who have waited longest, so everyone slows a little and nobody is shut out. A ship might prefer to protect those who are already watching.
- **Do the link's receive buffers count as the fixed memory?** Here they don't. Each stream has one more chunk to receive into, for that second only.
- **Should a new gap have to last a while before it takes a full chain's memory?** Here the shorter gap wins at once, as the spec says. Two people who sample a show for one second can so cost another pair ten minutes of sharing. A delay would stop that, but would sometimes keep the longer gap.
- **Should a gap that's too long still get the spare memory?** Here it keeps only what it already has near the follower, so memory for 9 seconds saves nothing on a gap of 10. Filling it anyway would save some bytes, but no whole stream.
- **Does `--dump` have to work on a whole ship at the real chunk size?** Here it moves everyone's real bytes through the pool, to show that the pool delivers them, and on a day's cruise that's 20 TB or more. Making just one viewer's bytes from the headers would take seconds, but wouldn't show that.

## Rules that must always hold
1. I get exactly the bytes of my show, from my own position, whatever anyone else does.
2. The buffers never hold more than the memory that I gave them.
3. Gaps that cost less memory per stream saved are chosen first, and the next one is turned down only if it doesn't fit.
4. A chunk is released as soon as its group's last viewer has passed it.
5. The link never carries more streams than it has. I stall only when all of them are in use, and never for ever.
6. The report adds up: the bytes saved are those that viewers received, less those that crossed the link.

## Other rules that a user would notice
- Of two gaps of the same length, one that already has a chain (two chunks or more) goes first. After that it's the show that was declared first, and then the earlier position.
- A chosen gap behind a playing leader has its whole length reserved at once, though its chain takes that long to fill. So peak memory, which counts the chunks held, can be below what had to be reserved.
- The first gap that doesn't fit keeps the follower's end of its chain. Behind a playing leader, that's the chunks that are no further from the follower than the room would reach. With no leader, it's as many as fit.
- When a leader leaves, pauses, seeks or finishes, the chain behind them stays, and competes as a gap from the follower to its end. It can't grow, so it takes memory only for the chunks that it has.
- A viewer who fetches a show's last chunk leaves it behind only if someone in their group still needs it.
- Nothing is kept for a viewer who hasn't started yet, or who might seek back.
- Of viewers who have waited equally long for a stream, the larger party goes first, and then the one with the most stalls so far.
- Waiting for a show's first chunk counts as a stall. The longest stall is the most seconds stalled between two chunks. Only a chunk ends a wait, so a viewer who pauses, seeks, switches shows or leaves and comes back keeps their place in the queue.
- Events keep their times whatever the stalls, so a viewer who stalls sees less before they leave. Stalls also bunch viewers together, which saves bytes. So with `--streams`, compare amounts of memory by their stalls as well.
- More memory can occasionally save less, and the report then shows a negative change.
- `start` switches shows for someone who is already watching. A second `pause` or `resume` does nothing, and a viewer who seeks while paused stays paused.
- A viewer who has reached the end can seek back, until they leave. Any event but `start` for someone who isn't watching is an error, as is a position past the end.
- The run ends when there are no more events and nobody is playing, even if someone is still paused.
- Memory is rounded down to whole chunks, and a chunk is at least 16 bytes. `k`, `M` and `G` are powers of 1,000.
- The shows can last 2^56 seconds in all, which is over two billion years. A schedule with more is refused.

# Notes

## Open questions about the spec
- **Can shows have different bitrates?** Here they all have the same one. With mixed bitrates, "the gaps that save the most bandwidth" and "less memory per stream saved" would pick different gaps. With one bitrate they agree: every gap saves one stream, so the shortest goes first.
- **Does a paused viewer's gap deserve memory?** It saves no stream until they resume, so here it gets only what the playing viewers' gaps leave over.
- **Who stalls when the link is full?** Here the streams go to those who have waited longest, so everyone slows a little and nobody is shut out. A ship might prefer to protect those who are already watching.
- **Do the link's receive buffers count as the fixed memory?** Here they don't. Each stream has one more chunk to receive into, for that second only.

## Rules that must always hold
1. I get exactly the bytes of my show, from my own position, whatever anyone else does.
2. The buffers never hold more than the memory that I gave them.
3. Gaps that cost less memory per stream saved are chosen first, and the next one is turned down only if it doesn't fit.
4. A chunk is released as soon as its group's last viewer has passed it.
5. The link never carries more streams than it has. I stall only when all of them are in use, and never for ever.
6. The report adds up: the bytes saved are those that viewers received, less those that crossed the link.

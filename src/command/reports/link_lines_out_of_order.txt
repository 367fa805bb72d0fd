Received      9.0 MB (9,000,000 bytes)
By satellite  9.0 MB (9,000,000 bytes)
Saved         0 B (0 bytes), or 0.0%
Stalls        2 of 2 viewers, 0:00:04 in all, longest 0:00:01
Peak streams  2 with no limit
Peak link     8.0 Mbps as scheduled
Peak memory   0 B of 0 B

Show  Received  By satellite  Saved  Share  Stalled
a       6.0 MB        6.0 MB    0 B   0.0%  0:00:02
b       3.0 MB        3.0 MB    0 B   0.0%  0:00:02

Memory  Saved  Share    Change  Stalled  Peak streams  Peak link
0 B       0 B   0.0%  as given  0:00:04             2   8.0 Mbps
Every gap fits in 0 B (0 bytes), so more adds nothing.

Viewer  Watched  Stalled  Longest stall
ann     0:00:12  0:00:02        0:00:01
bob     0:00:06  0:00:02        0:00:01

Received      8.5 MB (8,500,000 bytes)
By satellite  8.5 MB (8,500,000 bytes)
Saved         0 B (0 bytes), or 0.0%
Stalls        2 of 3 viewers, 0:00:07 in all, longest 0:00:01
Peak streams  2 with no limit
Peak link     10.0 Mbps of 10.0 Mbps
Peak memory   0 B of 0 B

Show   Received  By satellite  Saved  Share  Stalled
film     4.0 MB        4.0 MB    0 B   0.0%  0:00:03
match    3.0 MB        3.0 MB    0 B   0.0%  0:00:04
radio    1.5 MB        1.5 MB    0 B   0.0%  0:00:00

Memory  Saved  Share    Change  Stalled  Peak streams  Peak link
0 B       0 B   0.0%  as given  0:00:07             2  10.0 Mbps
Every gap fits in 0 B (0 bytes), so more adds nothing.

Viewer  Watched  Stalled  Longest stall
ann     0:00:04  0:00:03        0:00:01
bob     0:00:04  0:00:04        0:00:01
cat     0:00:06  0:00:00        0:00:00

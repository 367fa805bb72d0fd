Received      6.0 MB (6,000,000 bytes)
By satellite  6.0 MB (6,000,000 bytes)
Saved         0 B (0 bytes), or 0.0%
Stalls        2 of 2 viewers, 0:00:16 in all, longest 0:00:06
Peak streams  1 with no limit
Peak link     8.0 Mbps as scheduled
Peak memory   0 B of 0 B

Show  Received  By satellite  Saved  Share  Stalled
film    3.0 MB        3.0 MB    0 B   0.0%  0:00:08
news    3.0 MB        3.0 MB    0 B   0.0%  0:00:08

Memory  Saved  Share    Change  Stalled  Peak streams  Peak link
0 B       0 B   0.0%  as given  0:00:16             1   8.0 Mbps
Every gap fits in 0 B (0 bytes), so more adds nothing.

Viewer  Watched  Stalled  Longest stall
ann     0:00:03  0:00:08        0:00:04
bob     0:00:03  0:00:08        0:00:06

Received      20.3 MB (20,320,000 bytes)
By satellite  20.3 MB (20,320,000 bytes)
Saved         0 B (0 bytes), or 0.0%
Stalls        1 of 2 viewers, 0:00:07 in all, longest 0:00:07
Peak streams  2 with no limit
Peak link     8.2 Mbps as scheduled
Peak memory   0 B of 0 B

Show   Received  By satellite  Saved  Share  Stalled
film    20.0 MB       20.0 MB    0 B   0.0%  0:00:07
radio  320.0 kB      320.0 kB    0 B   0.0%  0:00:00

Memory  Saved  Share    Change  Stalled  Peak streams  Peak link
0 B       0 B   0.0%  as given  0:00:07             2   8.2 Mbps
Every gap fits in 0 B (0 bytes), so more adds nothing.

Viewer  Watched  Stalled  Longest stall
ann     0:00:20  0:00:07        0:00:07
bob     0:00:20  0:00:00        0:00:00

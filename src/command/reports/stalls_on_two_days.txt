Received      3.6 GB (3,600,000,000 bytes)
By satellite  3.6 GB (3,600,000,000 bytes)
Saved         0 B (0 bytes), or 0.0%
Stalls        1 of 1 viewers, 0:19:00 in all, longest 0:10:00
Peak streams  1 with no limit
Peak link     8.0 Mbps as scheduled
Peak memory   0 B of 0 B

Show  Received  By satellite  Saved  Share  Stalled
film    3.6 GB        3.6 GB    0 B   0.0%  0:19:00

Memory  Saved  Share    Change  Stalled  Peak streams  Peak link
0 B       0 B   0.0%  as given  0:19:00             1   8.0 Mbps
Every gap fits in 0 B (0 bytes), so more adds nothing.

Viewer  Watched  Stalled  Longest stall
ann     1:00:00  0:19:00        0:10:00

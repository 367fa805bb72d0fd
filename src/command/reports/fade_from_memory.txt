Received      60.0 MB (60,000,000 bytes)
By satellite  34.0 MB (34,000,000 bytes)
Saved         26.0 MB (26,000,000 bytes), or 43.3%
Stalls        2 of 2 viewers, 0:00:08 in all, longest 0:00:06
Peak streams  2 with no limit
Peak link     16.0 Mbps as scheduled
Peak memory   4.0 MB of 4.0 MB

Show  Received  By satellite    Saved  Share  Stalled
film   60.0 MB       34.0 MB  26.0 MB  43.3%  0:00:08

Memory    Saved  Share    Change  Stalled  Peak streams  Peak link
0 B         0 B   0.0%  -26.0 MB  0:00:12             2  16.0 Mbps
4.0 MB  26.0 MB  43.3%  as given  0:00:08             2  16.0 Mbps
Every gap fits in 4.0 MB (4,000,000 bytes), so more adds nothing.

Viewer  Watched  Stalled  Longest stall
ann     0:00:30  0:00:06        0:00:06
bob     0:00:30  0:00:02        0:00:02

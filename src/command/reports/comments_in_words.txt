Received      3.8 MB (3,750,000 bytes)
By satellite  3.8 MB (3,750,000 bytes)
Saved         0 B (0 bytes), or 0.0%
Stalls        2 of 2 viewers, 0:00:20 in all, longest 0:00:01
Peak streams  1 with no limit
Peak link     1.0 Mbps of 1.6 Mbps
Peak memory   0 B of 1.0 MB

Show  Received  By satellite  Saved  Share  Stalled
talk    3.8 MB        3.8 MB    0 B   0.0%  0:00:20

Memory   Saved  Share    Change  Stalled  Peak streams  Peak link
0 B        0 B   0.0%      +0 B  0:00:20             1   1.0 Mbps
1.0 MB     0 B   0.0%  as given  0:00:20             1   1.0 Mbps
1.3 MB  1.3 MB  33.3%   +1.3 MB  0:00:19             1   1.0 Mbps
Every gap fits in 1.3 MB (1,250,000 bytes), so more adds nothing.

Viewer  Watched  Stalled  Longest stall
ann     0:00:20  0:00:10        0:00:01
bob     0:00:10  0:00:10        0:00:01

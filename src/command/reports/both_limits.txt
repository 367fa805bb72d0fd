Received      3.8 MB (3,750,000 bytes)
By satellite  3.8 MB (3,750,000 bytes)
Saved         0 B (0 bytes), or 0.0%
Stalls        3 of 3 viewers, 0:00:04 in all, longest 0:00:01
Peak streams  2 of 2
Peak link     9.0 Mbps of 10.0 Mbps
Peak memory   0 B of 0 B

Show     Received  By satellite  Saved  Share  Stalled
film       3.0 MB        3.0 MB    0 B   0.0%  0:00:01
news     375.0 kB      375.0 kB    0 B   0.0%  0:00:01
radio    375.0 kB      375.0 kB    0 B   0.0%  0:00:02
concert       0 B           0 B    0 B   0.0%  0:00:00

Memory  Saved  Share    Change  Stalled  Peak streams  Peak link
0 B       0 B   0.0%  as given  0:00:04             2   9.0 Mbps
Every gap fits in 0 B (0 bytes), so more adds nothing.

Viewer  Watched  Stalled  Longest stall
ann     0:00:03  0:00:01        0:00:01
bob     0:00:03  0:00:01        0:00:01
cat     0:00:03  0:00:02        0:00:01

Received      6.1 MB (6,096,000 bytes)
By satellite  6.1 MB (6,096,000 bytes)
Saved         0 B (0 bytes), or 0.0%
Stalls        2 of 2 viewers, 0:00:09 in all, longest 0:00:04
Peak streams  1 of 1
Peak link     8.0 Mbps as scheduled
Peak memory   0 B of 0 B

Show   Received  By satellite  Saved  Share  Stalled
film     6.0 MB        6.0 MB    0 B   0.0%  0:00:06
radio   96.0 kB       96.0 kB    0 B   0.0%  0:00:03

Memory  Saved  Share    Change  Stalled  Peak streams  Peak link
0 B       0 B   0.0%  as given  0:00:09             1   8.0 Mbps
Every gap fits in 0 B (0 bytes), so more adds nothing.

Viewer  Watched  Stalled  Longest stall
ann     0:00:06  0:00:06        0:00:04
bob     0:00:06  0:00:03        0:00:01

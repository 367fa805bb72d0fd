Received      15.0 MB (15,000,000 bytes)
By satellite  15.0 MB (15,000,000 bytes)
Saved         0 B (0 bytes), or 0.0%
Stalls        3 of 3 viewers, 0:00:19 in all, longest 0:00:02
Peak streams  2 with no limit
Peak link     8.0 Mbps of 8.0 Mbps
Peak memory   0 B of 0 B

Show  Received  By satellite  Saved  Share  Stalled
a       5.0 MB        5.0 MB    0 B   0.0%  0:00:06
b       5.0 MB        5.0 MB    0 B   0.0%  0:00:06
c       5.0 MB        5.0 MB    0 B   0.0%  0:00:07

Memory  Saved  Share    Change  Stalled  Peak streams  Peak link
0 B       0 B   0.0%  as given  0:00:19             2   8.0 Mbps
Every gap fits in 0 B (0 bytes), so more adds nothing.

Viewer  Watched  Stalled  Longest stall
ann     0:00:10  0:00:06        0:00:02
bob     0:00:10  0:00:06        0:00:01
cy      0:00:10  0:00:07        0:00:02

Received      5.0 MB (5,000,000 bytes)
By satellite  5.0 MB (5,000,000 bytes)
Saved         0 B (0 bytes), or 0.0%
Stalls        none
Peak streams  1 with no limit
Peak memory   0 B of 0 B

Show  Received  By satellite  Saved  Share  Stalled
film    5.0 MB        5.0 MB    0 B   0.0%  0:00:00

Memory  Saved  Share    Change  Stalled  Peak streams
0 B       0 B   0.0%  as given  0:00:00             1
Every gap fits in 0 B (0 bytes), so more adds nothing.

Received      53.0 MB (53,000,000 bytes)
By satellite  35.0 MB (35,000,000 bytes)
Saved         18.0 MB (18,000,000 bytes), or 34.0%
Stalls        none
Peak streams  2 with no limit
Peak memory   1.5 MB of 2.0 MB

Show  Received  By satellite    Saved  Share  Stalled
film   53.0 MB       35.0 MB  18.0 MB  34.0%  0:00:00

Memory    Saved  Share    Change  Stalled  Peak streams
0 B         0 B   0.0%  -18.0 MB  0:00:00             2
1.5 MB  18.0 MB  34.0%      +0 B  0:00:00             2
2.0 MB  18.0 MB  34.0%  as given  0:00:00             2
Every gap fits in 1.5 MB (1,500,000 bytes), so more adds nothing.

Received      66.0 MB (66,000,000 bytes)
By satellite  62.0 MB (62,000,000 bytes)
Saved         4.0 MB (4,000,000 bytes), or 6.1%
Stalls        none
Peak streams  4 with no limit
Peak link     19.2 Mbps with no limit
Peak memory   2.0 MB of 4.0 MB

Show  Received  By satellite   Saved  Share  Stalled
film   56.0 MB       56.0 MB     0 B   0.0%  0:00:00
news   10.0 MB        6.0 MB  4.0 MB  40.0%  0:00:00

Memory    Saved  Share    Change  Stalled  Peak streams  Peak link
0 B         0 B   0.0%   -4.0 MB  0:00:00             4  19.2 Mbps
4.0 MB   4.0 MB   6.1%  as given  0:00:00             4  19.2 Mbps
6.0 MB  30.0 MB  45.5%  +26.0 MB  0:00:00             4  19.2 Mbps
Every gap fits in 6.0 MB (6,000,000 bytes), so more adds nothing.

Received      42.0 MB (42,000,000 bytes)
By satellite  33.2 MB (33,200,000 bytes)
Saved         8.8 MB (8,800,000 bytes), or 21.0%
Stalls        none
Peak streams  3 with no limit
Peak link     16.8 Mbps with no limit
Peak memory   4.0 MB of 4.0 MB

Show   Received  By satellite     Saved  Share  Stalled
film    40.0 MB       32.0 MB    8.0 MB  20.0%  0:00:00
radio    2.0 MB        1.2 MB  800.0 kB  40.0%  0:00:00

Memory    Saved  Share    Change  Stalled  Peak streams  Peak link
4.0 MB   8.8 MB  21.0%  as given  0:00:00             3  16.8 Mbps
4.2 MB  16.8 MB  40.0%   +8.0 MB  0:00:00             3  16.0 Mbps
Every gap fits in 4.2 MB (4,200,000 bytes), so more adds nothing.

Received      12.6 GB (12,600,000,000 bytes)
By satellite  9.1 GB (9,059,500,000 bytes)
Saved         3.5 GB (3,540,500,000 bytes), or 28.1%
Stalls        none
Peak streams  4 with no limit
Peak memory   300.0 MB of 300.0 MB

Show  Received  By satellite   Saved  Share  Stalled
film    5.4 GB        3.6 GB  1.8 GB  32.8%  0:00:00
news    7.2 GB        5.4 GB  1.8 GB  24.6%  0:00:00

Memory     Saved  Share    Change  Stalled  Peak streams
0 B          0 B   0.0%   -3.5 GB  0:00:00             5
300.0 MB  3.5 GB  28.1%  as given  0:00:00             4
630.0 MB  6.6 GB  52.1%   +3.0 GB  0:00:00             4
Every gap fits in 630.0 MB (630,000,000 bytes), so more adds nothing.

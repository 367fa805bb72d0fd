Received      120.0 MB (120,000,000 bytes)
By satellite  65.0 MB (65,000,000 bytes)
Saved         55.0 MB (55,000,000 bytes), or 45.8%
Stalls        none
Peak streams  2 with no limit
Peak link     16.0 Mbps as scheduled
Peak memory   5.0 MB of 5.0 MB

Show  Received  By satellite    Saved  Share  Stalled
film  120.0 MB       65.0 MB  55.0 MB  45.8%  0:00:00

Memory    Saved  Share    Change  Stalled  Peak streams  Peak link
5.0 MB  55.0 MB  45.8%  as given  0:00:00             2  16.0 Mbps
Every gap fits in 5.0 MB (5,000,000 bytes), so more adds nothing.

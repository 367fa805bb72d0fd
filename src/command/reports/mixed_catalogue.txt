Received      161.6 MB (161,600,000 bytes)
By satellite  142.6 MB (142,620,000 bytes)
Saved         19.0 MB (18,980,000 bytes), or 11.7%
Stalls        none
Peak streams  5 with no limit
Peak link     24.2 Mbps with no limit
Peak memory   1.8 MB of 5.0 MB

Show   Received  By satellite     Saved  Share  Stalled
film   120.0 MB      120.0 MB       0 B   0.0%  0:00:00
news    40.0 MB       21.5 MB   18.5 MB  46.3%  0:00:00
radio    1.6 MB        1.1 MB  480.0 kB  30.0%  0:00:00

Memory     Saved  Share    Change  Stalled  Peak streams  Peak link
0 B          0 B   0.0%  -19.0 MB  0:00:00             6  24.3 Mbps
5.0 MB   19.0 MB  11.7%  as given  0:00:00             5  24.2 Mbps
6.8 MB   74.0 MB  45.8%  +55.0 MB  0:00:00             5  24.2 Mbps
7.6 MB   74.0 MB  45.8%  +55.0 MB  0:00:00             5  24.2 Mbps
10.1 MB  74.0 MB  45.8%  +55.0 MB  0:00:00             5  24.2 Mbps
20.2 MB  74.0 MB  45.8%  +55.0 MB  0:00:00             5  24.2 Mbps
Every gap fits in 6.8 MB (6,820,000 bytes), so more adds nothing.

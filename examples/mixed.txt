# A catalogue of 4K, HD, SD and radio. The news has no rate, so it uses --chunk.
show concert 1:00:00 25Mbps
show film 1:35:00 8Mbps
show news 30:00
show radio 2:00:00 128kbps

20:00:00 ann start concert
20:01:00 bob start concert

20:00:00 cat start film
20:02:00 dan start film

20:10:00 eve start news
20:12:30 fay start news

20:00:00 gus start radio
20:20:00 hal start radio

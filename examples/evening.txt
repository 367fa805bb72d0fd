# Seven passengers and two shows, after dinner.
show film 1:35:00
show news 30:00

20:00:00 ann start film
20:02:00 bob start film
20:05:00 cat start film
20:20:00 dan start film

20:10:00 eve start news
20:11:00 fay start news
20:15:00 gus start news

20:30:00 bob pause
20:34:00 bob resume
20:25:00 fay seek 20:00
21:00:00 ann leave

# Ten minutes of rain, in which the link can carry the radio but not the film.
show film 1:35:00 8Mbps
show radio 2:00:00 128kbps

link 20:30:00 2Mbps
link 20:40:00 full

20:00:00 ann start film
20:04:00 bob start film
20:10:00 cat start film

20:00:00 dan start radio

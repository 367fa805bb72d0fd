#!/bin/sh
# Follows the groups through the built program, $PROGRAM, with and without a limit on the link.
set -eu

cat > schedule <<END
show news 100
show film 60
0 ann start news
10 bob start news
40 cat start film
45 dan start film
60 dan leave
END

# There's memory for ten chunks, so the film's gap of five takes it from the news's gap of ten.
"$PROGRAM" schedule --memory 5M --groups > out
diff - out <<END
0:00:00  news  [ann]
0:00:10  news  [ann bob]
0:00:40  film  [cat]
0:00:45  news  [ann] [bob]
0:00:45  film  [cat dan]
0:01:00  news  [ann bob]
0:01:00  film  [cat]
0:01:39  news  [bob]
0:01:39  film  nobody
0:01:49  news  nobody
END

# With one stream and no memory, they take turns from 0:10, so all 200 chunks take 200 seconds.
head -n 4 schedule | "$PROGRAM" --memory 0 --groups --streams 1 > out
diff - out <<END
0:00:00  news  [ann]
0:00:10  news  [ann] [bob]
0:03:09  news  [bob]
0:03:19  news  nobody
END

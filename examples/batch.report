Trace: 25 events, 6 blocks
Peak:  1.2 GiB (1,321,205,760 bytes) at event 15, sort.c:60

1. Free earlier at main.c:42
   Idle:  1 block, 300.0 MiB in all, for up to 17 events (5,347,737,600 byte-events)
   Where: just after the last use, such as parse.c:52
   Gain:  300.0 MiB
   Peak:  960.0 MiB (1,006,632,960 bytes) at event 15, sort.c:60

2. Allocate later at main.c:21
   Idle:  1 block, 200.0 MiB in all, for up to 18 events (3,774,873,600 byte-events)
   Where: just before the first use, such as write.c:18
   Gain:  200.0 MiB
   Peak:  760.0 MiB (796,917,760 bytes) at event 15, sort.c:60

3. Add a free for the blocks from parse.c:31
   Idle:  1 block, 120.0 MiB in all, for up to 17 events (2,139,095,040 byte-events)
   Where: just after the last use, such as parse.c:53
   Gain:  20.0 MiB
   Peak:  740.0 MiB (775,946,240 bytes) at event 5, parse.c:31

3 changes lower the peak by 520.0 MiB (545,259,520 bytes).
No other change would lower it.

Heap replay              recorded    rewritten
Peak of live bytes  1,321,205,760  775,946,240
Best-fit heap size  1,321,205,760  985,661,440
Confirmed: the peak is as predicted, and every use finds its block live.

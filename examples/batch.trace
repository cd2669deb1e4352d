# A batch job that parses a file, sorts its rows and writes them out. It has to fit in 1 GiB.

# It sets everything up at the start.
alloc 0x1000 314572800 main.c:20
alloc 0x2000 209715200 main.c:21
alloc 0x3000 335544320 main.c:22

# It reads the input, and parses it into rows with a dictionary that it never frees.
use   0x1000 read.c:14
alloc 0x4000 125829120 parse.c:31
use   0x4000 parse.c:35
use   0x3000 parse.c:48
use   0x1000 parse.c:52
use   0x4000 parse.c:53

# It sorts the rows in two passes, each with its own scratch space.
alloc 0x5000 167772160 sort.c:60
use   0x5000 sort.c:66
use   0x3000 sort.c:67
use   0x5000 sort.c:71
free  0x5000 sort.c:75
alloc 0x5000 335544320 sort.c:60
use   0x5000 sort.c:66
use   0x3000 sort.c:67
use   0x5000 sort.c:71
free  0x5000 sort.c:75

# It formats the rows, and writes them out.
use   0x2000 write.c:18
use   0x3000 write.c:19
use   0x2000 write.c:27

# It cleans up at the end.
free  0x3000 main.c:40
free  0x2000 main.c:41
free  0x1000 main.c:42

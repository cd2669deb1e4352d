# Reviews

## 2027-01-09, of 92de8ae
One minor bug, in the report's advice. No wrong peak, plan or saved trace, and no panic.

### Bug: the report says to keep freeing a block that it also says is never allocated
Run this with no options:

    alloc 1 100 a.c:1
    alloc 2 50 b.c:1
    use 2 b.c:2
    alloc 3 200 c.c:1
    use 3 c.c:2
    free 3 c.c:3
    free 1 f.c:9
    free 2 f.c:9

**Right answer:** Step 1 drops block 1, so `f.c:9` has nothing left to free for it, and the trace that `-o` saves rightly has neither its `alloc` nor its `free`. The report shouldn't say that the line still has to free it. README.md says that a `Skip:` row counts blocks that would otherwise "be freed twice or leak", and this one would do neither.

**What it did:** It printed these rows, among others, and both are about block 1.

    1. Allocate later at a.c:1
       Check: 1 block with no recorded use would never be allocated
    2. Free earlier at f.c:9
       Skip:  1 block with no recorded use, which this line still has to free

Someone who follows both frees a block that was never allocated, which is harmless only if its pointer is null. The rows give only counts, so nothing shows that it's the same block. If block 1 has 10 bytes, the steps swap, and the same two rows appear. The peaks are right.

### For the owner to decide
README.md or NOTES.md allows each of these, but they could hurt a user.

1. **Ordinary notes can get a whole trace refused.** The ticket says that a note is ignored. But `alloc 1 8 a.c:1 # pause 30 ms` exits with 1 and "two rows seem to have run together", because `pause` ends in `use`. So do `# key=Oak House 12 High St`, `# retry because 2 workers failed`, `# free 512 MiB` and a key that holds a carriage return. If notes are records' keys, the job's data decides whether its trace can be read, and the message doesn't mention the note. This is the open question in NOTES.md, whose example makes it look rarer than it is.
2. **An event that's joined to a comment is lost, and the advice can then be unsafe.** This trace is told to free earlier at `a.c:4`, just after `a.c:2`, and that's "Confirmed", though `a.c:3` still needs the block. With its line feed back, it gets no advice. The same text at the end of a note is refused.

       alloc 1 100 a.c:1
       use 1 a.c:2
       alloc 2 200 b.c:1
       use 2 b.c:2
       # phase twouse 1,2 a.c:3
       free 2 b.c:3
       free 1 a.c:4

3. **With `--pointers`, a null pointer can't be logged with glibc's `%p`,** which prints `(nil)`. `free (nil) b` is refused as a bad address, and README.md doesn't warn of it. `realloc 1 0 0 b`, which is how glibc's `realloc(p, 0)` frees a block, is refused too.
4. **Two that the owner has already accepted still hold.** The first four rows of the trace above, as a job that's killed might leave them, are told with no warning to add a free for a block that's still needed. And `cat t | lowpeak - -o t` replaces the recorded trace, which now loses its notes too.

### What I tried
- 10,000 drawn traces against a model of my own, written in Python, with many ties, empty blocks, lists, reallocs and odd names, and half of them with `--pointers`. The peaks and their places, the areas, the heap sizes and the saved traces all agreed. Each trace gave the same output with notes, and its saved trace read back with the promised peak. All of about 18,800 lost line feeds were refused at the right row.
- The edges of addresses, sizes and `-n`, an empty trace, a byte-order mark, control characters in a name, a trace given twice, and the report piped back in.
- `-o` naming the trace through hard and soft links, `..` and descriptors, and naming a folder, a full device, a pipe or an appended log. Closed standard streams.
- Ten million events as plain rows, allocations alone, lists or reallocs took 1 to 3 seconds and at most 1,010 MB, and a note on every plain row added no memory. A list of a million blocks, a note of 95 MB and addresses 2^40 apart each took under a second. Three million distinct lines took 3 seconds, but over 100 with `-n 1000`, much as README.md warns. I didn't try the limit of 4 billion events.

## 2027-01-09, second review, of b039b07
The code is the same as in the review above, so I looked where that one didn't. I found no wrong peak or plan, and no panic. In three small ways, the program doesn't do what README.md or the ticket says.

### Bug: a distinct line takes more memory than README.md allows
Run this with `k=1000000`, and again with `k=5`:

    awk -v k=1000000 'BEGIN {
      for (i = 1; i <= 1000000; i++) print "alloc", i, 8, "a.c:" i % k
      for (i = 1; i <= 1000000; i++) print "use", i, "u"
    }' > trace

**Right answer:** The first run takes at most 500 MB more than the second, since "each distinct line takes up to 500 bytes more".

**What it did:** They took 816 MB and 143 MB, which is about 670 bytes a line. The rate was much the same from 100,000 lines to three million. With names of 600 characters, 300,000 lines took 581 MB in all.

### Bug: an added free passes over a block, with no `Skip:` row
Run this with `-n 1 -o saved`:

    alloc 1 100 a.c:1
    use 1 a.c:2
    alloc 3 10 a.c:1
    alloc 2 200 b.c:1
    use 2 b.c:2

**Right answer:** README.md says that "a change applies to all the blocks of its line, apart from any that a `Skip:` row counts". Block 3 has no use for a free to follow, so the report should say that it's left out, as it does when freeing earlier passes over an unused block.

**What it did:** It printed "Add a free for the blocks from a.c:1", with neither a `Skip:` nor a `Check:` row, and block 3 still leaks in the saved trace. The promised peak rightly includes it.

### Bug: skipped rows have been slower since notes were added
Run this with `--pointers`:

    awk 'BEGIN {
      print "alloc 16 1 a.c:1"
      for (i = 0; i < 10000000; i++) print "use 0x7ffc0 src/sort.c:" i % 50 " in merge_runs"
    }' > trace

**Right answer:** It's as fast as at b2cb51a, since the ticket says that "traces with no notes keep their answers and speed".

**What it did:** It took 0.61 seconds against 0.44, in each of five runs. A job with 7 such uses of the stack in every 10 rows took about a quarter longer. The answers are the same, and traces with no skipped rows kept their speed.

### For the owner to decide
README.md or NOTES.md allows each of these, but they could hurt a user.

1. **`Where:` can name a place that's unsafe for the line's other blocks, with no sign that there are any.** This trace gets "Free earlier at a.c:9", "Idle: 1 block" and "just after the last use, such as a.c:2", with no `Skip:` row. But that line frees two blocks, and moving it there frees the second before its recorded use at `a.c:8`. A block whose free is already next to its use is counted in no row, and only README.md warns that other blocks may need another place. The saved trace is safe.

       alloc 1 100 a.c:1
       use 1 a.c:2
       alloc 2 200 b.c:1
       use 2 b.c:2
       free 2 b.c:3
       free 1 a.c:9
       alloc 1 100 a.c:1
       use 1 a.c:2
       use 1 a.c:8
       free 1 a.c:9

2. **`Where:` can name a block that has nothing to do with the peak.** This trace is told to free earlier at `f.c:9`, after a use "such as c.c:2", for a gain of 100 bytes. Freeing there gains nothing. All the gain comes from a free after `a.c:2`, which the report never names.

       alloc 1 100 a.c:1
       use 1 a.c:2
       alloc 2 900 b.c:1
       use 2 b.c:2
       free 2 b.c:3
       free 1 f.c:9
       alloc 3 500 c.c:1
       use 3 c.c:2
       alloc 4 1 d.c:1
       free 4 d.c:2
       free 3 f.c:9

3. **A failed `malloc` counts as live memory,** and a job that overflows its memory is likely to log one. Without `--pointers`, `alloc 0 8000000000 b.c:1` gave a job of 300 bytes a peak of 7.5 GiB, and "Confirmed" advice that saves it, with only a `Check:` row as a hint. With the option, the trace is refused. README.md doesn't tell a wrapper to leave such rows out.

### What I tried
- 17,000 drawn traces against a new model in Python, which compared every word of the report, including `Where:`, the counts and the rounded sizes, and the saved trace. About 7,000 had over 1,000 rows, and they had sizes up to 2^51 and addresses near 2^64. Most were damaged with stray bytes or cut short, often near row 1,024, where the parser starts a new batch. The 10,000 that the model refused were refused at the same row, and all the rest agreed.
- A trace from a socket, a terminal, or a non-blocking pipe at a byte a time, and a slow non-blocking reader of the output. A connection that's reset and a file that's emptied while it's read both exit with 2. A file that's still growing is read as a whole run.
- Six runs saving to one file at once, a limit on file size, and four signals during a save. The file was always whole, or as it was before.
- The spellings of each option, file names that are long, not UTF-8 or start with a dash, dangling and looping links, and a private `-o` file, which stays private.
- Addresses and heap holes at each power of two apart, and 195 MB with no line feed through a pipe, with no slowdown. Ten million rows with `--pointers`, at rising, falling and random addresses, took 2 to 11 seconds.

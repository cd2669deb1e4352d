# Reviews

## 2027-01-09, of 92de8ae
One minor bug, in the report's advice. No wrong peak, plan or saved trace, and no panic.

### Bug: the report says to keep freeing a block that it also says is never allocated
Run this with no options:

    alloc 1 100 a.c:1
    alloc 2 50 b.c:1
    use 2 b.c:2
    alloc 3 200 c.c:1
    use 3 c.c:2
    free 3 c.c:3
    free 1 f.c:9
    free 2 f.c:9

**Right answer:** Step 1 drops block 1, so `f.c:9` has nothing left to free for it, and the trace that `-o` saves rightly has neither its `alloc` nor its `free`. The report shouldn't say that the line still has to free it. README.md says that a `Skip:` row counts blocks that would otherwise "be freed twice or leak", and this one would do neither.

**What it did:** It printed these rows, among others, and both are about block 1.

    1. Allocate later at a.c:1
       Check: 1 block with no recorded use would never be allocated
    2. Free earlier at f.c:9
       Skip:  1 block with no recorded use, which this line still has to free

Someone who follows both frees a block that was never allocated, which is harmless only if its pointer is null. The rows give only counts, so nothing shows that it's the same block. If block 1 has 10 bytes, the steps swap, and the same two rows appear. The peaks are right.

### For the owner to decide
README.md or NOTES.md allows each of these, but they could hurt a user.

1. **Ordinary notes can get a whole trace refused.** The ticket says that a note is ignored. But `alloc 1 8 a.c:1 # pause 30 ms` exits with 1 and "two rows seem to have run together", because `pause` ends in `use`. So do `# key=Oak House 12 High St`, `# retry because 2 workers failed`, `# free 512 MiB` and a key that holds a carriage return. If notes are records' keys, the job's data decides whether its trace can be read, and the message doesn't mention the note. This is the open question in NOTES.md, whose example makes it look rarer than it is.
2. **An event that's joined to a comment is lost, and the advice can then be unsafe.** This trace is told to free earlier at `a.c:4`, just after `a.c:2`, and that's "Confirmed", though `a.c:3` still needs the block. With its line feed back, it gets no advice. The same text at the end of a note is refused.

       alloc 1 100 a.c:1
       use 1 a.c:2
       alloc 2 200 b.c:1
       use 2 b.c:2
       # phase twouse 1,2 a.c:3
       free 2 b.c:3
       free 1 a.c:4

3. **With `--pointers`, a null pointer can't be logged with glibc's `%p`,** which prints `(nil)`. `free (nil) b` is refused as a bad address, and README.md doesn't warn of it. `realloc 1 0 0 b`, which is how glibc's `realloc(p, 0)` frees a block, is refused too.
4. **Two that the owner has already accepted still hold.** The first four rows of the trace above, as a job that's killed might leave them, are told with no warning to add a free for a block that's still needed. And `cat t | lowpeak - -o t` replaces the recorded trace, which now loses its notes too.

### What I tried
- 10,000 drawn traces against a model of my own, written in Python, with many ties, empty blocks, lists, reallocs and odd names, and half of them with `--pointers`. The peaks and their places, the areas, the heap sizes and the saved traces all agreed. Each trace gave the same output with notes, and its saved trace read back with the promised peak. All of about 18,800 lost line feeds were refused at the right row.
- The edges of addresses, sizes and `-n`, an empty trace, a byte-order mark, control characters in a name, a trace given twice, and the report piped back in.
- `-o` naming the trace through hard and soft links, `..` and descriptors, and naming a folder, a full device, a pipe or an appended log. Closed standard streams.
- Ten million events as plain rows, allocations alone, lists or reallocs took 1 to 3 seconds and at most 1,010 MB, and a note on every plain row added no memory. A list of a million blocks, a note of 95 MB and addresses 2^40 apart each took under a second. Three million distinct lines took 3 seconds, but over 100 with `-n 1000`, much as README.md warns. I didn't try the limit of 4 billion events.

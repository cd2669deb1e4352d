# Notes

## Open questions about the spec
None.

## Rules that must always hold
1. A proposal never takes a block away while my program still uses it. Whichever changes are made, every block that an event uses is live at that event. The rewritten trace allocates a block at most once, frees it only while it's live, and leaks nothing new.
2. Each step lowers the peak as much as any one change could, with ties settled by area. If none lowers it, the step is the change with the largest area among those with idle bytes at the peak's place.
3. The peak that I'm promised is exactly the peak of live bytes in the rewritten trace, and the saved trace reads back with it, without `--pointers`, and with it if it was used. Both sizes count at a realloc that changes the address, and only the larger at one that doesn't.
4. I'm never given more changes than I asked for, or the same change twice.
5. The heap replay never gives two live blocks the same bytes.
6. A trace that makes no sense is refused, with the place of the mistake, and gets no advice.
7. If two event rows lose the line feed between them, I get a refusal, and never advice. So a note that ends in a whole event, such as `# free 2 blocks`, is refused too, since that's also what a lost line feed leaves.
8. With `--pointers`, a use of any byte of a live block is never left out or given to another block.
9. Any report or saved trace that I get is the one that I'd get with the notes taken off.
10. If a step has no `Also:` row, all of its blocks that are used have the place that `Where:` names.
11. Each of a step's blocks that's never used is counted in exactly one of its `Check:` or `Skip:` rows, and that row is true of the saved trace.

## Other rules
### Idle stretches
- A stretch's length counts the allocation or free itself, and each event that it moves past, in the trace as it was recorded. So one that moves past one event is idle for 2, and one that's already next to its use isn't idle at all. Idle time between two uses doesn't count.
- A block that's never used is idle from its allocation through its free, both included, and that stretch belongs to the line that allocates it.
- A block that's never freed is measured as if its free were one more event, after the trace's last.

### Choosing changes
- A line that both allocates and frees offers separate changes, and each counts toward the limit.
- If changes tie on area too, the line that appears first in the trace wins, and a row that `--pointers` skips is no appearance. For one line, allocating later comes before freeing earlier, and that before adding a free.

### The report
- Events are numbered from 1, as in the recorded trace, and comments don't count. If a moved allocation reaches a peak, the peak's place is the first use that the allocation moved to.
- An added free's `Skip:` rows count their blocks even if another step drops them. A block that a realloc ends is one that the program already frees.
- If a step has several `Skip:` rows, blocks that keep their free come first. No row shows a count of 0.
- The simulated heap has 16-byte alignment and no headers. At a realloc it places the new block before it releases the old, unless their recorded addresses are the same. Its size doesn't affect the choice of changes.

### Reading and saving
- An event in a note is judged by its form alone, and not by whether its addresses are live, or its LINE is UTF-8.
- In the rewritten trace, a moved event keeps its line, and an added free gets the line of the last use. An allocation or free that's already next to its use stays put. Those that move or are added go directly before or after that event, in the order that its row first names their blocks.
- Each event is saved as one row, which names each of its blocks once, in hex. Skipped rows and addresses that were left out aren't saved, and a realloc that was a plain alloc or free is saved as `alloc` or `free`.

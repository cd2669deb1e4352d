# Notes

## Open questions about the spec
None.

## Rules that must always hold
1. A proposal never takes a block away while my program still uses it. Whichever changes are made, every block that an event uses is live at that event.
2. Each step lowers the peak as much as any one change could, with ties settled by area. If none lowers it, the step is the change with the largest area among those with idle bytes at the peak's place.
3. The peak that I'm promised is the peak of live bytes in the rewritten trace. Both sizes count at a realloc that changes the address, and only the larger at one that doesn't.
4. I'm never given more changes than I asked for, or the same change twice.
5. The heap replay never gives two live blocks the same bytes.
6. A trace that makes no sense is refused, with the place of the mistake, and gets no advice.
7. The rewritten trace allocates a block at most once, frees it only while it's live, and leaks nothing new.
8. If two event rows lose the line feed between them, I get a refusal, and never advice.
9. The saved trace reads back with exactly the promised peak, without `--pointers`, and with it if it was used.
10. With `--pointers`, a use of any byte of a live block is never left out or given to another block.
11. Any report or saved trace that I get is the one that I'd get with the notes taken off.
12. If a step has no `Also:` row, all of its blocks that are used have the place that `Where:` names.
13. Each of a step's blocks that's never used is counted in exactly one of its `Check:` or `Skip:` rows, and that row is true of the saved trace.
14. A note that ends in a whole event, such as `# free 2 blocks`, is refused, since that's also what a lost line feed leaves.

## Other rules
- Time is counted in events, so an area is in bytes times events.
- A realloc is the last use of its old block and the first of its new one, so neither is ever unused. It never moves, even if its line also has allocations or frees that do, and no `Where:`, `Also:` or `Skip:` row counts it for those. Its old block counts as one that the program frees.
- A block that's never used is idle all its life, and belongs to the line that allocates it: allocated on first use, it's never allocated at all. The report says how many such blocks a change drops, since the trace may just have missed their uses. Freeing earlier leaves its free where it is, unless another step of the report drops it, and the report says which.
- A block that's never freed has no freeing line, so the change is to add a free, and is listed under the line that allocates it, which may be a realloc's. If the program does free some of that line's blocks, the report says how many to skip, even if another step drops them.
- A trace that's cut short is read as a whole run, with no warning. So the advice may be to free or drop a block that the job would have used later.
- A line that both allocates and frees offers separate changes, and each counts toward the limit.
- If changes tie on area too, the line that appears first in the trace wins. For one line, allocating later comes before freeing earlier, and that before adding a free.
- Steps at the end of a plan that lower nothing are left out. A step that gains nothing counts toward the limit, and is shown, as "none yet", only if a later one gains.
- For a step that gains nothing, the peak's place is the event in the latest `Peak:` row. One idle byte there is enough, and more give no advantage.
- A stretch's length counts the allocation or free itself, and each event that it moves past, in the trace as it was recorded. So one that moves past one event is idle for 2. One that's already next to its use isn't idle at all, and no stretch has a length of 1. Idle time between two uses doesn't count.
- A block that's never used is idle from its allocation through its free, both included. A block that's never freed is measured as if its free were one more event, after the trace's last.
- A peak's place is the first event that reaches it. Events are numbered from 1, as in the recorded trace, and comments don't count. If a moved allocation reaches it, its place is the first use that the allocation moved to.
- In the rewritten trace, a moved event keeps its line, and an added free gets the line of the last use. An allocation or free that's already next to its use stays put. Those that move or are added go directly before or after that event, in the order that its row first names their blocks.
- Each event is saved as one row, which names each of its blocks once, by its start in hex. Skipped rows and addresses that were left out aren't saved, and a realloc that was a plain alloc or free is saved as `alloc` or `free`.
- The simulated heap is best fit, with 16-byte alignment and no headers. At a realloc it places the new block before it releases the old, unless their recorded addresses are the same. Its size doesn't affect the choice of changes, but the report warns if they make it larger.
- A trace is refused at its first mistake, which includes using or freeing an address that isn't live, and allocating one that is. Without `--pointers`, 0 is a name like any other, so a recorded `free(NULL)` is such a mistake.
- If a step has several `Skip:` rows, blocks that keep their free come first. No row shows a count of 0.
- An event in a note is judged by its form alone, and not by whether its addresses are live, or its LINE is UTF-8.
- With `--pointers`, a skipped row is no appearance of its line, so it can't settle a tie.
- A trace can have up to 4 billion events, and allocate up to 2^62 bytes in all. Each realloc's SIZE counts in full toward that.
- `--out` can't name the trace's own file, even if that's given as standard input. If the trace comes through a pipe, `--out` may replace any file, since a pipe doesn't say where it came from.
- If `--out` is the file that the report is printed to, the rewritten trace follows the report there. If the report can't be printed, nothing is saved.
- `--out` is saved whole or not at all. A run that's stopped while it saves may leave a hidden `.saving~` file beside it.

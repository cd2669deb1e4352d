# Notes

## Open questions about the spec
- **Should a step that can't lower the peak still go by area?** When two moments tie for the peak, no single change may help. The spec's rule is followed to the letter, so the largest area wins, even if that change touches neither moment. It then uses up one of the allowed changes.
- **What becomes of a block that's never used?** It has no first or last use. It counts as idle all its life, and belongs to the line that allocates it: allocated on first use, it's never allocated at all. The report says how many such blocks a change drops, since the trace may just have missed their uses.
- **What becomes of a block that's never freed?** It has no freeing line, so the change is to add a free, and is listed under the line that allocates it.
- **What is time?** The spec gives no trace format. Time is counted in events, so an area is in bytes times events.

## Rules that must always hold
1. A proposal never takes a block away while my program still uses it.
2. Each step is the change that lowers the current peak most, and of those that tie, the one that saves the most area.
3. The peak that I'm promised is the peak of live bytes in the rewritten trace.
4. I'm never given more changes than I asked for, or the same change twice.
5. The heap replay never gives two live blocks the same bytes.
6. A trace that makes no sense is refused, with the place of the mistake, and gets no advice.

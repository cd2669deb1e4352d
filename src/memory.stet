// Which real addresses the traced program's live blocks cover, and which its ended blocks did.
import sorted { SortedMap }

// The addresses from `first` through `last`. An end past the last byte might not fit in 64 bits.
pub data Range { first: u64, last: u64 } where first <= last

// Both tables lead from a range's last address to its first, and neither has ranges that overlap.
// So the only range that can hold an address is the first one that ends at it or later.
pub type Memory {
  live: SortedMap<u64, u64> = SortedMap.new(),
  ended: SortedMap<u64, u64> = SortedMap.new(),
}
  claim are_apart(@live)

spec fn are_apart(ranges: SortedMap<u64, u64>) -> Bool {
  ranges.is_valid() and every entry in ranges.entries() {
    entry.value <= entry.key and every other in ranges.entries() {
      if other.key < entry.key { other.key < entry.value }
    }
  }
}

spec fn holds(ranges: SortedMap<u64, u64>, range: Range) -> Bool {
  ranges.get(range.last) == range.first
}

spec fn overlap(a: Range, b: Range) -> Bool { a.first <= b.last and b.first <= a.last }

pub spec fn Memory.is_live(self, block: Range) -> Bool { holds(@live, block) }

pub fn Memory.new() -> Memory {
  claim every block: Range { not result.is_live(block) }

  Memory {}
}

// What a block covers, or none if that goes beyond 64 bits. Even an empty block covers its start.
pub fn range_of(start: u64, size: Int) -> Range? {
  spec last = start + max(size, 1) - 1
  claim (result is none) == (last >= 1 << 64)
  claim if result is some(range) { range.first == start and range.last == last }

  Range { first: start, last: try start.checked_add(u64(max(size, 1) - 1)) }
}

// Where the live block that covers an address starts.
pub fn Memory.start_of(self, address: u64) -> u64? {
  // A byte of a live block is never missed, or given to another block.
  claim every block: Range {
    if @is_live(block) and block.first <= address <= block.last { result == block.first }
  }

  claim result is none
    or any block: Range { @is_live(block) and block.first <= address <= block.last }

  first_overlap(@live, Range { first: address, last: address })?.first
}

// Whether a block that has since ended ever covered an address.
pub fn Memory.was_ended(self, address: u64) -> Bool {
  first_overlap(@ended, Range { first: address, last: address }) is not none
}

// Returns false if the block would overlap a live one.
pub fn Memory.add(edit self, block: Range) -> Bool {
  claim result == every other: Range { not ((old self).is_live(other) and overlap(other, block)) }
  claim every other: Range {
    @is_live(other) == ((old self).is_live(other) or (result and other == block))
  }

  if first_overlap(@live, block) is not none { return false }
  _ = @live.put(block.last, block.first)
  true
}

// Returns false if no live block starts at this address.
pub fn Memory.end(edit self, start: u64) -> Bool {
  claim result == any block: Range { (old self).is_live(block) and block.first == start }
  claim every block: Range {
    @is_live(block) == ((old self).is_live(block) and block.first != start)
  }

  block = first_overlap(@live, Range { first: start, last: start }) else return false
  if block.first != start { return false }
  _ = @live.remove(block.last)
  merge_into(edit @ended, block)
  true
}

fn merge_into(edit ranges: SortedMap<u64, u64>, range: Range) {
  var merged = range
  while first_overlap(ranges, merged) is some(other) {
    if other.first <= merged.first and merged.last <= other.last { return }
    _ = ranges.remove(other.last)
    merged = Range { first: min(merged.first, other.first), last: max(merged.last, other.last) }
  }

  _ = ranges.put(merged.last, merged.first)
}

fn first_overlap(ranges: SortedMap<u64, u64>, range: Range) -> Range? {
  claim if are_apart(ranges) {
    match result {
      some(found) => holds(ranges, found) and overlap(found, range)
      none => every other: Range { not (holds(ranges, other) and overlap(other, range)) }
    }
  }

  var later = ranges.iter().at_least(range.first)
  found = try later.next()
  if found.value <= range.last { Range { first: found.value, last: found.key } } else { none }
}

// The changes that can be made to a traced program's lines, and which of them apply to a block.
import ./trace { Block, LineId, Trace }

pub type Kind =
  | allocate_later  // Allocate the line's blocks just before their first use.
  | free_earlier    // Free the blocks that the line frees just after their last use.
  | add_free        // Free the blocks that the line allocates and leaks, just after their last use.

pub data Change { line: LineId, kind: Kind }

// The change that would move a block's allocation.
pub fn change_before(trace: Trace, block: Block) -> Change {
  Change { line: trace.line_at(block.allocated), kind: :allocate_later }
}

// The change that would move a block's free, or add one.
pub fn change_after(trace: Trace, block: Block) -> Change {
  match block.freed {
    some(freed) => Change { line: trace.line_at(freed), kind: :free_earlier }
    none => Change { line: trace.line_at(block.allocated), kind: :add_free }
  }
}

// Numbers the changes from 0, by line and then by kind.
pub fn Change.index(self) -> Int { Int(@line) * Kind.all.size + Int(@kind) }

// How many changes can be named in a trace.
fn change_count(trace: Trace) -> Int { trace.lines.size * Kind.all.size }

// Lists every change that can be named in a trace, at its index.
pub fn all_changes(trace: Trace) -> List<Change> {
  claim result.size == trace.lines.size * Kind.all.size
  claim every index, change in result { change.index() == index }

  kinds = Kind.all.size
  List.filled_by(change_count(trace), index => Change {
    line: LineId(index / kinds),
    kind: Kind.all[index % kinds],
  })
}

pub spec fn are_marks_of(marks: [Bool], trace: Trace, changes: [Change]) -> Bool {
  marks.size == trace.lines.size * Kind.all.size and every change: Change {
    if change.index() < marks.size { marks[change.index()] == changes.has(change) }
  }
}

// Returns whether each of `all_changes` is one of these.
pub fn mark_changes(trace: Trace, changes: [Change]) -> List<Bool> {
  claim are_marks_of(result, trace, changes)

  var is_made = List.filled(change_count(trace), false)
  for change in changes { is_made[change.index()] = true }
  is_made
}

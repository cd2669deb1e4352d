// Follows real pointers, for --pointers. It turns a row that may name any byte of a block, or a
// null pointer, into one that names each block by its start.
import ./memory { Memory, Range, range_of }
import ./mistake { Mistake }
import ./row_form { Request }

spec fn used_in(request: Request?) -> [u64] {
  match request {
    some(:use(address)) => [address]
    some(:use_list(addresses)) => addresses
    else => []
  }
}

spec fn starts_block(request: Request, block: Range) -> Bool {
  if request is :realloc(_, 0, 0) { return false }
  (:alloc(start, size) | :realloc(_, start, size)) = request else return false
  block.first == start and block.last == start + max(size, 1) - 1
}

spec fn ends_block(request: Request, block: Range) -> Bool {
  request is :free(start) | :realloc(start, _, _) and start != 0 and block.first == start
}

// Returns the same request with each block named by its start, or none if the row is skipped.
pub fn follow_pointers(edit memory: Memory, take request: Request, edit left_out: Int) -> Request?
    fails Mistake {
  // A block is live from the row that starts it until the row that ends it.
  claim if succeeds {
    every block: Range {
      memory.is_live(block)
        == (starts_block(old request, block)
          or ((old memory).is_live(block) and not ends_block(old request, block)))
    }
  }

  // A use of any of its bytes is a use of that block, and a row uses no other blocks.
  claim if succeeds {
    every address in used_in(old request) {
      every block: Range {
        if memory.is_live(block) and block.first <= address <= block.last {
          used_in(result).has(block.first)
        }
      }
    }
  }

  claim if succeeds {
    every start in used_in(result) {
      any address in used_in(old request) { memory.start_of(address) == start }
    }
  }

  match take request {
    :free(0) | :realloc(0, 0, 0) => none
    :free(address) | :realloc(address, 0, 0) => if memory.end(address) {
      :free(address)
    } else {
      fail :not_a_start
    }
    :alloc(address, size) | :realloc(0, address, size) => {
      start_block(edit memory, address, size)
      :alloc(address, size)
    }
    :use(address) => :use(try start_of_used(memory, address, edit left_out))
    :use_list(addresses) => {
      starts = addresses.filter_map(address => start_of_used(memory, address, edit left_out))
      if starts.is_empty() { none } else { :use_list(starts) }
    }
    :realloc(from, to, size) => {
      if not memory.end(from) { fail :not_a_start }
      start_block(edit memory, to, size)
      :realloc(from, to, size)
    }
  }
}

fn start_block(edit memory: Memory, address: u64, size: Int) fails Mistake {
  if address == 0 { fail :starts_at_zero }
  if not memory.add(range_of(address, size) else fail :beyond_64_bits) { fail :overlap }
}

// Returns none if the address is left out, because no block has covered it so far.
fn start_of_used(memory: Memory, address: u64, edit left_out: Int) -> u64? fails Mistake {
  if memory.start_of(address) is some(start) { return start }
  if memory.was_ended(address) { fail :not_live }
  left_out += 1
  none
}

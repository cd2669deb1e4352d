// A trace as the slow models see it: a plain list of rows, each of which describes its blocks.

pub data Block { id: Int, address: Int, size: Int }

pub type Action =
  | alloc(Block)
  | use(List<Block>)
  | realloc(ended: Block, started: Block)
  | free(Block)

pub data Row { action: Action, line: Text }

// The block that a row allocates, by an alloc or a realloc.
pub fn Row.started(self) -> Block? {
  match @action {
    :alloc(block) | :realloc(_, block) => block
    :use(_) | :free(_) => none
  }
}

// The block that a row frees, by a free or a realloc.
pub fn Row.ended(self) -> Block? {
  match @action {
    :free(block) | :realloc(block, _) => block
    :alloc(_) | :use(_) => none
  }
}

// Where a row names a block, if it's a use of that block.
pub fn Row.rank_of(self, block: Block) -> Int? {
  match @action {
    :use(blocks) => blocks.find(block)
    :realloc(ended, started) => [ended, started].find(block)
    :alloc(_) | :free(_) => none
  }
}

// A row's verb, and the blocks whose addresses follow it.
pub fn Row.verb_and_blocks(self) -> (Text, List<Block>) {
  match @action {
    :alloc(block) => ("alloc", [block])
    :use(blocks) => ("use", blocks)
    :realloc(ended, started) => ("realloc", [ended, started])
    :free(block) => ("free", [block])
  }
}

pub fn Row.text(self) -> Text {
  (verb, blocks) = @verb_and_blocks()
  addresses = blocks.map(block => "0x{block.address}")
  match @started() {
    some(block) => "{verb} {addresses.join(" ")} {block.size} {@line}\n"
    none => "{verb} {addresses.join(",")} {@line}\n"
  }
}

pub fn text_of_rows(rows: [Row]) -> Text { rows.map(row => row.text()).join("") }

// A trace as the slow models see it: a plain list of rows, each of which describes its blocks.

pub data Row {
  action: Text,
  block: Int,
  address: Int,
  size: Int,
  line: Text,
  others: List<Named> = [],  // the further blocks of a use
  ended: Named? = none,      // the old block of a realloc
}

pub data Named { block: Int, address: Int, size: Int }

// The blocks of a row, in the order that it names them.
pub fn Row.named(self) -> List<Named> {
  own = Named { block: @block, address: @address, size: @size }
  if @ended is some(ended) { [ended, own] } else { [own] + @others }
}

// Where a row names a block, if it's a use of that block.
pub fn Row.rank_of(self, block: Int) -> Int? {
  if @action == "alloc" or @action == "free" { return none }
  if @ended is some(ended) { return [ended.block, @block].find(block) }
  if @block == block { return 0 }
  1 + try @others.find_where(other => other.block == block)
}

pub fn Row.has_size(self) -> Bool { @action == "alloc" or @action == "realloc" }

pub fn text_of_rows(rows: [Row]) -> Text {
  var text = ""
  for row in rows {
    size = if row.has_size() { " {row.size}" } else { "" }
    addresses =
      row.named().map(named => "0x{named.address}").join(if row.has_size() { " " } else { "," })
    text.add("{row.action} {addresses}{size} {row.line}\n")
  }

  text
}

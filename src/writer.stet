// Writes events as a trace that can be read again, with one row for each.
import ./trace { Event, Trace }

// Passes `add` the text of each event, whose blocks and line have to be the trace's.
pub fn write<E>(trace: Trace, events: [Event], add: fn([u8]) fails E) {
  blocks = trace.blocks
  var row = ""
  for event in events {
    row.clear()
    match event.action {
      :alloc(id) => row.add("alloc 0x{blocks[id].address.hex(1)} {blocks[id].size}")
      :use(id) => row.add("use 0x{blocks[id].address.hex(1)}")
      :use_list(list) => for at, id in trace.lists[list] {
        row.add(if at == 0 { "use " } else { "," })
        row.add("0x{blocks[id].address.hex(1)}")
      }
      :realloc(at) => {
        (ended, started) = (blocks[trace.reallocs[at].ended], blocks[trace.reallocs[at].started])
        row.add("realloc 0x{ended.address.hex(1)} 0x{started.address.hex(1)} {started.size}")
      }
      :free(id) => row.add("free 0x{blocks[id].address.hex(1)}")
    }

    row.add(" {trace.lines[event.line]}\n")
    add(row)
  }
}

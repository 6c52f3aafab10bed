// An operator's command line. A connection may hold very little once memory is nearly full, but
// what's Frozen doesn't count as its own, so a long line is kept in Frozen pieces.
import server/listener
import ./memory

const max_size = 1 << 20  // This fits a policy's 10,000 ranges, at their longest.
const piece_size = 8 << 10

pub type Line { pieces: List<Frozen<List<u8>>> }

pub fn read(edit connection: listener.Connection) -> Line {
  var pieces = List<Frozen<List<u8>>>()
  loop {
    allowed = max_size - pieces.size * piece_size
    last = connection.read_line(min(piece_size, allowed)) catch :too_long {
      if allowed <= piece_size { fail listener.EndReason.too_long }
      pieces.push(Frozen.of(connection.read_exact(piece_size)))
      continue
    }

    pieces.push(Frozen.of(last))
    return Line { pieces }
  }
}

pub fn Line.bytes(self) -> List<u8> { concat(@pieces.map(piece => piece.value[..])) }

// Whether it begins as a query does.
pub fn Line.is_query(self) -> Bool {
  start = @pieces[0].value.trim_start()
  start.starts_with("get-") or start.starts_with("list-")
}

// About the most that parsing it takes.
pub fn Line.memory_to_parse(self) -> Int {
  @pieces.sum(
    piece => piece.value.size + memory.per_word_being_parsed * piece.value.words().count()
  )
}

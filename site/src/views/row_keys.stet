// Keys for the rows of a sorted list, where an entry can send a row past others. If they were keyed
// by position, the focus or a press would stay behind, and go to the row that took its place.

// A row that has never moved has its position for a key.
pub type RowKeys { moved: List<Int> }

pub fn RowKeys.new() -> RowKeys { RowKeys { moved: [] } }

pub fn RowKeys.of(self, position: Int) -> Int { @moved.get(position) else position }

pub fn RowKeys.move(edit self, from: Size, to: Size) {
  while @moved.size <= max(from, to) { @moved.push(@moved.size) }
  key = @moved.remove(from)
  @moved.insert(to, key)
}

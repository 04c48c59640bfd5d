// A saved table of numbers that can be searched with one small read.
//
// Its rows are in groups. A group's first row is its fence, which is kept in memory. Its other
// rows are saved as differences, each from the row before.
import leb128
import ./numbers { Numbers }
import ./storage { Directory, Rows, Storage, Unreadable }

const group_rows = 64

pub type RowWriter<n> {
  differences: List<u8>,
  fences: List<(Int, [Int; n])>,
  last: [Int; n],
  room: Size,  // how many more rows fit in the last group
}

pub fn RowWriter.new<n>() -> RowWriter<n> {
  RowWriter { differences: [], fences: [], last: [0; n], room: 0 }
}

pub inline fn RowWriter.push<n>(edit self, row: [Int; n]) {
  if @room == 0 {
    @fences.push((@differences.size, row))
    @room = group_rows
  } else {
    for k in 0..n { leb128.put_zigzag(edit @differences, row[k] - @last[k]) }
  }

  @last = row
  @room -= 1
}

// Adds another table's rows, with `shift` added to their first column.
pub fn RowWriter.append<n>(edit self, later: RowWriter<n>, shift: Int = 0) {
  for (offset, row) in later.fences {
    var shifted = row
    shifted[0] += shift
    @fences.push((@differences.size + offset, shifted))
  }

  @differences.extend(later.differences)
  @room = 0
}

pub fn RowWriter.groups<n>(self) -> Rows { Rows.new(@differences, @fences.map(fence => fence.0)) }

pub fn RowWriter.packed_fences<n>(self) -> Numbers {
  var flat = List<Int>()
  for (_, row) in @fences { flat.extend(row) }
  Numbers.of(flat)
}

pub data SortedRows<n> { fences: Numbers, groups: Directory }

// Returns the last row that `is_before` is true of, and the first that it isn't.
pub inline fn SortedRows.around<n>(
  self,
  saved: Storage,
  is_before: fn([Int; n]) -> Bool,
) -> ([Int; n]?, [Int; n]?) {
  groups = @fences.size / n
  low = numbers.partition_point(groups, group => is_before(@fence(group)))
  next_fence: [Int; n]? = if low < groups { @fence(low) } else { none }
  if low == 0 { return (none, next_fence) }

  bytes = saved.read_rows(@groups, low - 1, low)
  var row = @fence(low - 1), at = 0
  while at < bytes.size - 8 {
    last = row
    for k in 0..n {
      row[k] += leb128.from_zigzag(leb128.read(bytes, edit at) else fail Unreadable.damaged)
    }

    if not is_before(row) { return (last, row) }
  }

  (row, next_fence)
}

inline fn SortedRows.fence<n>(self, group: Int) -> [Int; n] {
  var row = [0; n]
  for k in 0..n { row[k] = @fences.at(group * n + k) }
  row
}

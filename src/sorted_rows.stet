// A saved table of numbers that can be searched with one small read.
//
// Its rows are in groups. A group's first row is its fence, which is kept in memory. Its other
// rows are saved as differences, each from the row before.
import leb128
import ./numbers { Numbers }
import ./storage { Directory, Rows, Snapshot, Storage, Unreadable }

const group_rows = 64

pub type RowWriter<n> {
  differences: List<u8>,
  fences: List<(Int, [Int; n])>,
  last: [Int; n],
  room: Size,  // how many more rows fit in the last group
}

pub fn RowWriter.new<n>() -> RowWriter<n> {
  RowWriter { differences: [], fences: [], last: [0; n], room: 0 }
}

pub inline fn RowWriter.push<n>(edit self, row: [Int; n]) {
  if @room == 0 {
    @fences.push((@differences.size, row))
    @room = group_rows
  } else {
    for k in 0..n { leb128.put_zigzag(edit @differences, row[k] - @last[k]) }
  }

  @last = row
  @room -= 1
}

// Adds another table's rows, with `shift` added to their first column.
pub fn RowWriter.append<n>(edit self, later: RowWriter<n>, shift: Int = 0) {
  for (offset, row) in later.fences {
    var shifted = row
    shifted[0] += shift
    @fences.push((@differences.size + offset, shifted))
  }

  @differences.extend(later.differences)
  @room = 0
}

pub fn RowWriter.groups<n>(self) -> Rows { Rows.new(@differences, @fences.map(fence => fence.0)) }

pub fn RowWriter.packed_fences<n>(self) -> Numbers {
  var flat = List<Int>()
  for (_, row) in @fences { flat.extend(row) }
  Numbers.of(flat)
}

pub data SortedRows<n> { fences: Numbers, groups: Directory }

// The table has this row, and `next` is the one after it.
pub spec fn SortedRows.has_pair<n>(self, saved: Snapshot, row: [Int; n], next: [Int; n]?) -> Bool {
  opaque

  any group in 0..@fences.size / n {
    bytes = saved.row(@groups, group)
    bytes.size <= storage.max_list_size and any first: [Int; n] {
      @is_fence(group, first) and decode(first, bytes) is some(rows) and any i, found in rows {
        found == row
          and if i + 1 < rows.size { next == rows[i + 1] } else { @is_fence(group + 1, next) }
      }
    }
  }
}

spec fn SortedRows.is_fence<n>(self, group: Int, row: [Int; n]?) -> Bool {
  fence = row else return group >= @fences.size / n
  group < @fences.size / n and every k in 0..n { fence[k] == @fences.value(group * n + k) }
}

// Returns the last row that `is_before` is true of, and the first that it isn't.
pub inline fn SortedRows.around<n>(
  self,
  saved: Storage,
  is_before: fn([Int; n]) -> Bool,
) -> ([Int; n]?, [Int; n]?) {
  claim if succeeds and saved.is_unchanged() and result.0 is some(row) {
    @has_pair(saved.snapshot(), row, result.1)
  }

  low = numbers.partition_point(@group_count(), group => is_before(@fence(group)))
  if low == 0 { return (none, @fence_of(0)) }

  bytes = saved.read_rows(@groups, low - 1, low)
  differences = bytes[..bytes.size - storage.row_padding]
  prove differences == @groups.row_in(bytes, low - 1, low - 1)
  rows = decode(@fence(low - 1), differences) else fail Unreadable.damaged
  at = rows.partition_point(is_before)
  (rows[at - 1], if at < rows.size { rows[at] } else { @fence_of(low) })
}

const groups_per_read = 256

// Passes every row to `visit`, in order.
pub inline fn SortedRows.each<n, E>(self, saved: Storage, visit: fn([Int; n]) fails E) {
  for first in 0..@group_count() by groups_per_read {
    end = min(first + groups_per_read, @group_count())
    bytes = saved.read_rows(@groups, first, end)
    base = @groups.start_of(first)
    for group in first..end {
      differences = bytes[@groups.start_of(group) - base..@groups.start_of(group + 1) - base]
      rows = decode(@fence(group), differences) else fail Unreadable.damaged
      for row in rows { visit(row) }
    }
  }
}

fn decode<n>(fence: [Int; n], differences: [u8]) -> List<[Int; n]>? {
  claim never panics
  claim terminates

  var row = fence, rows = List<[Int; n]>(), at = 0
  rows.reserve(group_rows)
  rows.push(row)
  while at < differences.size {
    decreases group_rows - rows.size

    if rows.size >= group_rows { return none }
    for k in 0..n {
      row[k] = try row[k].checked_add(leb128.from_zigzag(try leb128.read(differences, edit at)))
    }

    rows.push(row)
  }

  rows
}

fn SortedRows.group_count<n>(self) -> Int { @fences.size / n }

fn SortedRows.fence_of<n>(self, group: Int) -> [Int; n]? {
  if group < @group_count() { @fence(group) } else { none }
}

inline fn SortedRows.fence<n>(self, group: Int) -> [Int; n] {
  claim group >= 0 and @is_fence(group, result)

  var row = [0; n]
  for k in 0..n { row[k] = @fences.at(group * n + k) }
  row
}

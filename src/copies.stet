// Finds the files that have the same bytes as an earlier one.
import io

// Logs that differ nearly always do so in their first rows, so the first read is short.
const first_read_bytes = 1 << 10
const max_read_bytes = 128 << 10

data Original<Id> { path: Path, id: Id }

// A file is read only if another has its size. Those of one size are kept in order of their bytes,
// so that a tester whose logs are all one length doesn't have every pair of them compared.
pub type Originals<Id: Copy> { by_size: Map<Int, List<Original<Id>>> }

pub fn Originals.new() -> Originals<Id> { Originals { by_size: Map() } }

// Returns the id of the earlier file that this one is a copy of, if there is one.
pub fn Originals.add(edit self, path: Path, take id: Id, size: Int) -> Id? {
  edit sorted = @by_size.get_or_insert(size, [])
  var low = 0, high = sorted.size
  while low < high {
    middle = (low + high) / 2
    match compare(path, sorted[middle].path) {
      :before => high = middle
      :same => return sorted[middle].id
      :after => low = middle + 1
    }
  }

  sorted.insert(low, Original { path, id })
  none
}

type Order = before | same | after

// Orders two files by their bytes, and reads little past the first that differs.
fn compare(first: Path, second: Path) -> Order {
  (our_file, their_file) = (io.open(first), io.open(second))
  var ours = List<u8>(), theirs = List<u8>(), at = 0
  loop {
    size = at.clamp(first_read_bytes, max_read_bytes)
    read_block(our_file, at, size, edit ours)
    read_block(their_file, at, size, edit theirs)
    if ours != theirs {
      return if ours < theirs { :before } else { :after }
    }

    if ours.size < size { return :same }
    at += size
  }
}

// Leaves `block` short only at the end of the file.
fn read_block(file: io.File, at: Int, size: Size, edit block: List<u8>) {
  block.grow_to(size, 0)
  count = file.read_at(at, edit block[..size])
  block.truncate(count)
}

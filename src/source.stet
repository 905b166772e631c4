// The checkpoint that a run converts, and the reading of its header.
import io
import ./faithful { is_checkpoint }
import ./format { entries_bytes, entry_bytes, header_bytes }
import ./header { Header, Tensor }
import ./layout { prefix_size }

// An open checkpoint whose header has been accepted. Its tensors' offsets count from `data_start`.
pub type Source {
  pub readonly file: read io.File,
  pub readonly header: Header,
  pub readonly data_start: Size,
}

// Whether the file has these contents, which have this header.
pub spec fn Source.holds(self, contents: [u8]) -> Bool {
  io.holds(@file.name, contents)
    and is_checkpoint(contents, @header.tensors)
    and @data_start == header_bytes(@header.tensors).size
}

// Whether the file has these contents, which have all of this tensor's data.
pub spec fn Source.has_tensor(self, contents: [u8], tensor: Tensor) -> Bool {
  io.holds(@file.name, contents)
    and @data_start + tensor.offset + tensor.byte_length <= contents.size
}

pub spec fn Source.data_of(self, contents: [u8], tensor: Tensor) -> [u8] {
  faithful.data_of(contents, @data_start, tensor)
}

pub spec fn has_a_read_failed() -> Bool {
  io.File.size failed _ or io.File.read_exact failed _ or io.File.read_at failed _
}

// Reads the header, and refuses one that's damaged or breaks a rule.
pub fn Source.of(file: io.File) -> Source {
  claim never panics
  claim never uses files except [files.read]
  claim if succeeds { result.file.name == file.name }
  claim every contents: List<u8> {
    if succeeds and io.holds(file.name, contents) {
      result.holds(contents) and result.data_start + result.header.data_size == contents.size
    }
  }

  claim every contents: List<u8> {
    every tensors: List<Tensor> {
      if io.holds(file.name, contents) and is_checkpoint(contents, tensors) {
        succeeds or has_a_read_failed()
      }
    }
  }

  file_size = file.size()
  prefix = file.read_exact(0, min(prefix_size, file_size)) else fail file.error(:changed)
  entries_size = layout.decode_prefix(prefix, file_size)
  check_entries_fit(file, entries_size)
  entries = file.read_exact(prefix_size, entries_size) else fail file.error(:changed)
  data_start = prefix_size + entries_size
  header = Header.check(layout.decode_entries(entries), file_size - data_start)
  Source { file, header, data_start }
}

pub fn Source.file_size(self) -> Int { @data_start + @header.data_size }

// Fills `into` with the tensor's data, from the element at index `first` on.
pub fn Source.read_elements(self, tensor: Tensor, first: Size, edit into: [u8]) {
  spec start = first * tensor.precision.width
  proved require 0 < into.size and start + into.size <= tensor.byte_length
  claim every contents: List<u8> {
    if succeeds and io.holds(@file.name, contents) {
      data = @data_of(contents, tensor)
      start + into.size <= data.size and into == data[start..start + into.size]
    }
  }

  claim every contents: List<u8> {
    if @has_tensor(contents, tensor) { succeeds or has_a_read_failed() }
  }

  position = @data_start + Int(tensor.offset) + first * tensor.precision.width
  if @file.read_at(position, edit into) < into.size { fail @file.error(:changed) }
}

// Steps through the entries without loading them. If their size is damaged, it may cover gigabytes
// of weights, and this refuses it where those begin.
fn check_entries_fit(file: io.File, entries_size: Size) {
  claim every contents: List<u8> {
    every tensors: List<Tensor> {
      if io.holds(file.name, contents) and has_entries(contents, entries_size, tensors) {
        succeeds or has_a_read_failed()
      }
    }
  }

  end = prefix_size + entries_size
  var at = prefix_size
  spec var count = 0
  while at < end {
    invariant every contents: List<u8> {
      every tensors: List<Tensor> {
        if io.holds(file.name, contents) and has_entries(contents, entries_size, tensors) {
          count <= tensors.size and contents[at..end] == entries_bytes(tensors[count..])
        }
      }
    }

    prove every contents: List<u8> {
      every tensors: List<Tensor> {
        if io.holds(file.name, contents) and has_entries(contents, entries_size, tensors) {
          count < tensors.size
            and contents[at..end]
              == entry_bytes(tensors[count]) + entries_bytes(tensors[count + 1..])
        }
      }
    }

    at += measure_entry(file, at, end - at)
    spec count += 1
  }
}

spec fn has_entries(contents: [u8], entries_size: Int, tensors: [Tensor]) -> Bool {
  0 <= entries_size <= contents.size - prefix_size
    and contents[prefix_size..prefix_size + entries_size] == entries_bytes(tensors)
}

// Returns the size of the entry that begins at this position, if it has room.
fn measure_entry(file: io.File, at: Size, room: Size) -> Size {
  claim if succeeds { 0 < result <= room }
  claim every contents: List<u8> {
    every tensor: Tensor {
      if io.holds(file.name, contents)
          and at + room <= contents.size
          and entry_bytes(tensor).is_prefix_of(contents[at..at + room]) {
        (succeeds and result == entry_bytes(tensor).size) or has_a_read_failed()
      }
    }
  }

  name = layout.measure_name(peek(file, at, room), room)
  name + layout.measure_rest(peek(file, at + name, room - name), room - name)
}

fn peek(file: io.File, at: Int, room: Size) -> List<u8> {
  file.read_exact(at, min(layout.peek_size, room)) else fail file.error(:changed)
}

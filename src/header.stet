// What a checkpoint's header says, and the rules that it has to meet.
must not panic

import ./precision { Precision }

// `offset` counts from the start of the checkpoint's data.
pub data Tensor {
  name: Text,
  precision: Precision,
  shape: List<u64>,
  offset: u64,
  byte_length: u64,
}

// Only `Header.check` makes one, so code that has a Header can trust its offsets and lengths.
pub type Header { pub readonly tensors: List<Tensor>, pub readonly data_size: Size }
  claim is_sound(@tensors, @data_size)

// Each case has the names of the tensors at fault.
pub type Refusal = wrong_length(Text) | outside_data(Text) | overlap(Text, Text)

Refusal is Shown {
  fn text(self) -> Text {
    match self {
      :wrong_length(name) => "the shape and type of tensor '{name}' disagree with its byte length"
      :outside_data(name) => "tensor '{name}' runs past the end of the file"
      :overlap(first, second) => "tensors '{first}' and '{second}' overlap"
    }
  }
}

pub spec fn is_sound(tensors: [Tensor], data_size: Int) -> Bool {
  (every tensor in tensors {
    product(tensor.shape) * tensor.precision.width == tensor.byte_length
  })
    and (every tensor in tensors { tensor.offset + tensor.byte_length <= data_size })
    and every i in 0..tensors.size {
      every j in 0..tensors.size { i == j or not share_a_byte(tensors[i], tensors[j]) }
    }
}

pub spec fn product(shape: [u64]) -> Int {
  claim result >= 0

  last = shape.last() else return 1
  product(shape[..shape.size - 1]) * last
}

spec fn share_a_byte(a: Tensor, b: Tensor) -> Bool {
  max(a.offset, b.offset) < min(a.offset + a.byte_length, b.offset + b.byte_length)
}

pub fn Header.check(take tensors: List<Tensor>, data_size: Size) -> Header fails Refusal {
  claim fails == (not is_sound(old tensors, data_size))
  claim if succeeds {
    result.tensors == old tensors and result.data_size == data_size
  }

  for tensor in tensors {
    if not tensor.has_right_length() { fail :wrong_length(tensor.name) }
    if tensor.byte_length > data_size or tensor.offset > u64(data_size) - tensor.byte_length {
      fail :outside_data(tensor.name)
    }
  }

  if find_overlap(tensors) is some((i, j)) { fail :overlap(tensors[i].name, tensors[j].name) }
  Header { tensors, data_size }
}

pub fn Tensor.element_count(self) -> u64 {
  claim if @has_right_length() { result == product(@shape) }

  @byte_length / u64(@precision.width)
}

fn Tensor.has_right_length(self) -> Bool {
  claim result == (product(@shape) * @precision.width == @byte_length)

  // This is none while the product is too large for a u64, which a later 0 can still undo.
  var length: u64? = u64(@precision.width)
  for i, extent in @shape {
    invariant match length {
      some(bytes) => bytes == product(@shape[..i]) * @precision.width
      none => product(@shape[..i]) * @precision.width > u64.max_value()
    }

    length = if extent == 0 { 0 } else { length?.checked_mul(extent) }
  }

  length == @byte_length
}

// Returns the positions of two tensors that overlap. Once they're in order of offset, it's enough
// to compare neighbors. An empty tensor overlaps nothing, wherever it is.
fn find_overlap(tensors: [Tensor]) -> (Size, Size)? {
  proved require every tensor in tensors { tensor.offset + tensor.byte_length <= u64.max_value() }
  claim if result is some((i, j)) {
    i < tensors.size and j < tensors.size and i != j and share_a_byte(tensors[i], tensors[j])
  }

  claim if result is none {
    every i in 0..tensors.size {
      every j in 0..tensors.size { i == j or not share_a_byte(tensors[i], tensors[j]) }
    }
  }

  order = occupied_by_offset(tensors)
  for k in 1..order.size {
    invariant every a in 0..k {
      every b in a + 1..k {
        tensors[order[a]].offset + tensors[order[a]].byte_length <= tensors[order[b]].offset
      }
    }

    (earlier, later) = (order[k - 1], order[k])
    if tensors[earlier].offset + tensors[earlier].byte_length > tensors[later].offset {
      return (earlier, later)
    }
  }

  none
}

// Returns the positions of the tensors that aren't empty, in order of offset.
fn occupied_by_offset(tensors: [Tensor]) -> List<Size> {
  claim every i in result { i < tensors.size and tensors[i].byte_length > 0 }
  claim every i in 0..tensors.size {
    if tensors[i].byte_length > 0 { result.has(i) }
  }

  claim every k in 1..result.size {
    result[k - 1] != result[k] and tensors[result[k - 1]].offset <= tensors[result[k]].offset
  }

  var order = List<Size>()
  for i, tensor in tensors {
    invariant every j in order { j < i and tensors[j].byte_length > 0 }

    invariant every a in 0..order.size {
      every b in a + 1..order.size { order[a] < order[b] }
    }

    if tensor.byte_length > 0 { order.push(i) }
  }

  order.sort_by(i => tensors[i].offset)
  order
}

// Tries each tensor's types against the limits, before anything is written.
import ./choice { Candidates }
import ./converter { Converter }
import ./faithful { are_trials, is_search }
import ./header { Tensor }
import ./report { Row }
import ./source { has_a_read_failed }

// Returns each tensor's row in each type that was tried.
pub fn try_tensors(edit converter: Converter, choose: fn(Tensor) -> Candidates) -> List<List<Row>> {
  spec source = old converter.source
  spec limits = old converter.limits
  spec tensors = source.header.tensors
  claim never uses files except [files.read]
  claim if succeeds {
    result.size == tensors.size
      and every i in 0..result.size { is_search(result[i], choose(tensors[i]), limits) }
  }

  claim every contents: List<u8> {
    if source.holds(contents) {
      if succeeds {
        every i, tensor in tensors {
          are_trials(result[i], tensor, source.data_of(contents, tensor), limits)
        }
      } else {
        has_a_read_failed()
      }
    }
  }

  var trials = List<List<Row>>()
  for i, tensor in converter.source.header.tensors {
    invariant trials.size == i

    trials.push(try_types(edit converter, tensor, choose(tensor)))
  }

  trials
}

// Returns the tensor's row in each type, up to the first that meets the limits.
fn try_types(edit converter: Converter, tensor: Tensor, types: Candidates) -> List<Row> {
  claim never uses files except [files.read]
  claim if succeeds { is_search(result, types, converter.limits) }
  claim every contents: List<u8> {
    if converter.source.has_tensor(contents, tensor) {
      if succeeds {
        are_trials(result, tensor, converter.source.data_of(contents, tensor), converter.limits)
      } else {
        has_a_read_failed()
      }
    }
  }

  var tried = List<Row>()
  for i, to in types {
    tried.push(converter.measure(tensor, to))
    if tried[i].meets(converter.limits) { break }
  }

  tried
}

// Lets claims say which bytes have gone to the copy, since they can't name a callback's calls.
import io

// The bytes exist only in proofs, so they take no memory.
pub type Written { pub readonly bytes: ProofOnly<List<u8>>, pub readonly size: Int = 0 }
  claim @size == @bytes.size

pub fn Written.new() -> Written { Written { bytes: proof_only([]) } }

// Pass every piece of the copy through this. No claim sees one that goes straight to `add`.
pub fn Written.write(edit self, piece: [u8], add: fn([u8]) fails io.Error) {
  claim if succeeds { @bytes == old @bytes + piece }

  add(piece)
  @bytes = proof_only(@bytes + piece)
  @size += piece.size
}

// The claim on `write` is only about the record. This proves that `add` gets those same bytes.
pub fn passes_on_what_it_records(piece: [u8]) -> Bool {
  claim succeeds and result

  var written = Written(), added = List<u8>()
  written.write(piece, bytes => added.extend(bytes))
  added == piece
}

// Lets claims say which bytes have gone to the copy, since they can't name a callback's calls.
import io

// The bytes exist only in proofs, so this takes no memory.
pub type Written { pub readonly bytes: ProofOnly<List<u8>> }

pub fn Written.new() -> Written { Written { bytes: proof_only([]) } }

// Pass every piece of the copy through this. No claim sees one that goes straight to `add`.
pub fn Written.write(edit self, piece: [u8], add: fn([u8]) fails io.Error) {
  claim if succeeds { @bytes == old @bytes + piece }

  add(piece)
  @bytes = proof_only(@bytes + piece)
}

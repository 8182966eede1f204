// How proofs speak of bytes that are kept in pieces.

pub spec fn joined(pieces: [List<u8>]) -> [u8] { pieces.flat_map(piece => piece) }

// Where piece k starts, or for the one after the last, where they all end.
pub spec fn offset(pieces: [List<u8>], k: Int) -> Int {
  joined(pieces[..k.clamp(0, pieces.size)]).size
}

pub proof fn piece_is_at_its_offset(pieces: [List<u8>], k: Int) {
  require 0 <= k < pieces.size

  claim offset(pieces, k) + pieces[k].size == offset(pieces, k + 1) <= joined(pieces).size
  claim pieces[k] == joined(pieces)[offset(pieces, k)..offset(pieces, k + 1)]
  claim offset(pieces, 0) == 0 and offset(pieces, pieces.size) == joined(pieces).size
}

pub proof fn cut_ending(before: [List<u8>], pieces: [List<u8>], ending: [u8]) {
  last = pieces.size - 1

  require before.size == pieces.size > 0, before[..last] == pieces[..last]
  require before[last] == pieces[last] + ending

  claim joined(before) == joined(pieces) + ending
  claim every k in 0..pieces.size { offset(pieces, k) == offset(before, k) }
}

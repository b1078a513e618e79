// A name's hash depends on nothing but its capitals, wherever it's read from.

part of hashes

spec fn spec_mix(state: u64, low: u64, high: u64) -> u64 {
  spec_product_of(state ^ low, golden) ^ spec_product_of(high, other_factor)
}

// The two halves of a product, folded together.
spec fn spec_product_of(a: u64, b: u64) -> u64 {
  opaque

  claim if a == 0 { result == 0 }

  (a *% b) ^ u64(a * b / (1 << 64))
}

pub spec fn spec_hash_of_key(key: Key) -> u64 {
  opaque

  spec_mix(0, key.base, key.extension) *% golden
}

pub spec fn long_hash(capitals: [u16]) -> u64 {
  opaque

  state_from(capitals, 0) *% golden
}

// The state once the pieces from this unit on have been mixed in, last first.
spec fn state_from(capitals: [u16], start: Int) -> u64 {
  opaque

  decreases capitals.size - start
  claim if start >= capitals.size { result == 0 }

  if start >= capitals.size { return 0 }
  (low, high) = pieces.words_to_hash(piece_at(capitals, start))
  spec_mix(state_from(capitals, start + piece_size), low, high)
}

proof fn mixes_piece(units: [u16], start: Int) {
  require start >= 0
  claim mix_piece(state_from(spec_folded(units), start + piece_size), piece_at(units, start))
    == state_from(spec_folded(units), start)

  (piece, capitals) = (piece_at(units, start), piece_at(spec_folded(units), start))
  prove is_upper_of(capitals, piece)
  prove pieces.without_case(piece) == pieces.words_to_hash(capitals)
  if start >= units.size { prove pieces.words_to_hash(capitals) == (0, 0) }
}

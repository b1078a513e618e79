// Hashes a name for the index. Its case makes no difference, and nor does whether it's given by the
// caller or read from a chain.

import ./layout { Slot, piece_in, spec_units_in }
import ./names { Name }
import ./pieces { Piece, is_upper_of, piece_at, piece_size, spec_folded }
import ./short_names { Key }

part proofs/hashes

pub inline fn hash_of_key(key: Key) -> u64 {
  claim result == spec_hash_of_key(key)

  finish(mix(0, key.base, key.extension))
}

pub inline fn hash_of_name(name: Name) -> u64 {
  claim result == long_hash(spec_folded(name.units))

  var state: u64 = 0
  for i, piece in reverse name.pieces {
    invariant state == state_from(spec_folded(name.units), i * piece_size)

    proof mixes_piece(name.units, i * piece_size)
    state = mix_piece(state, piece)
  }

  finish(state)
}

// An empty piece leaves the starting state alone, so a slot with only a terminator doesn't count.
pub inline fn hash_of_chain(chain: [Slot]) -> u64 {
  require chain.size > 0
  claim result == long_hash(spec_folded(spec_units_in(chain)))

  proof layout.has_piece(chain, 0)
  proof mixes_piece(spec_units_in(chain), (chain.size - 1) * piece_size)
  var state = mix_piece(0, pieces.without_padding(piece_in(chain[0])))
  for i, slot in chain[1..] {
    invariant state
      == state_from(spec_folded(spec_units_in(chain)), (chain.size - 1 - i) * piece_size)

    proof layout.has_piece(chain, i + 1)
    proof mixes_piece(spec_units_in(chain), (chain.size - 2 - i) * piece_size)
    state = mix_piece(state, piece_in(slot))
  }

  finish(state)
}

inline fn mix_piece(state: u64, piece: Piece) -> u64 {
  (low, high) = pieces.without_case(piece)
  mix(state, low, high)
}

const golden: u64 = 0x9e37_79b9_7f4a_7c15
const other_factor: u64 = 0xd6e8_feb8_6659_fd93

inline fn mix(state: u64, low: u64, high: u64) -> u64 {
  product_of(state ^ low, golden) ^ product_of(high, other_factor)
}

inline fn product_of(a: u64, b: u64) -> u64 {
  claim result == spec_product_of(a, b)

  (a *% b) ^ a.mul_high(b)
}

inline fn finish(state: u64) -> u64 { state *% golden }

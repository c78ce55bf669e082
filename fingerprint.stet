// Tells regions apart, so that walks are only added in the region that a result came from.

import splitmix
import ./boundaries { key_of }
import ./influence { Insulated, is_fixed }
import ./pieces { Piece }
import ./slack { Slack }

// Hashes all that a region is made from, so that telling two apart doesn't take time by their size.
// It takes the pieces and not the walls, which can be the same after a plate is moved or scaled.
internal fn fingerprint_of(pieces: [Piece], insulated: Insulated, slack: Slack) -> u64 {
  var hash = splitmix.mix(slack.width.bits())
  for piece in pieces {
    role = Int(piece.kind is :curve) * 2 + Int(is_fixed(insulated, piece.boundary))
    (from, to) = (key_of(piece.from), key_of(piece.to))

    // Each piece is mixed by itself first, so that the processor can work on several at once.
    var mixed = u64(piece.boundary * 4 + role)
    for word in [from.0, from.1, to.0, to.1] { mixed = splitmix.mix(mixed) ^ word }
    hash = splitmix.mix(hash +% splitmix.mix(mixed))
  }

  hash
}

// Why a request was refused. The client gets "ERR" and the case's name.
pub type Refusal =
  | bad       // The line isn't a request, or an argument is malformed or out of range.
  | denied    // The token is wrong, or the request needs one or belongs on the other port.
  | busy      // The server has no room for the client now, or it has tried too many tokens.
  | full      // There's no room for another match.
  | missing   // There's no such match.
  | ended     // The match has ended.
  | checksum  // The footage doesn't have the SHA-256 that was given for it.
  | needs     // The segment needs itself or a later one, or a watched one needs one that wasn't.
  | gap       // The segment before this one hasn't been published.
  | conflict  // A different segment has been published with this index, or none for a RESUME.
  | stalled   // The viewer took too long to confirm a segment, or paused for an hour.

// Why a request was refused. The client gets "ERR" and the case's name.
pub type Refusal =
  | bad   // The line isn't a request, or an argument is malformed or out of range.
  | full  // There's no room for another match.

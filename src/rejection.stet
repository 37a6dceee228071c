// Why a request was rejected. The laptop gets "ERR" and the case's name.
pub type Rejection =
  | command  // The line isn't a command, so the call ends.
  | bad      // An argument is missing, malformed or out of range.
  | missing  // There's no such bundle, lesson or file.
  | exists   // A different bundle already has that name.
  | expired  // The bundle has already expired.
  | full     // The school has too many bundles or grades.

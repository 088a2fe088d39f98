// Lets a script fail as a test would, since only a test can use `expect`.

pub data Unexpected { wanted: Text }

pub fn insist(fact: Bool, wanted: Str) {
  if not fact { fail Unexpected { wanted } }
}

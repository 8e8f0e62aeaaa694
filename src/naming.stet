// How claims speak of names: when two match, and what the lists may show of one. Only claims use
// these. The two plain functions are optional since, to a proof, a call may not return.
import ./event { Runner }
import ./initials
import ./matching

pub fn key_of(name: Str) -> Text? { matching.key(name) }
pub fn initials_of(name: Str) -> Text? { initials.of(name) }

pub spec fn is_same_name(a: Str, b: Str) -> Bool { key_of(a) is some(key) and key_of(b) == key }

// All that the lists may show of a runner's name.
pub spec fn public_name(runner: Runner) -> Text? {
  if runner.is_private { initials_of(runner.name) } else { runner.name }
}

// What a key can leave behind, both at the bench and in a replay. Each of those has its own
// questions, and its own rules for which keys are wrong.
import ./radio { Block }

// What the coach was last asked for. A replay has no hints.
pub type Request = hint | about(Block)

pub data WrongKey { key: Char, reason: Reason }

pub type Reason =
  | no_question  // None was open, and the key isn't a command's.
  | slip         // It's another command's key.
  | no_such_block
  | into_supply  // A signal can't be injected there.
  | ruled_out    // The kept steps rule out a fault in that valve.

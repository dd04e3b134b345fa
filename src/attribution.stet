// Who did something, when and why. Usages, synonyms and marks all keep these.
import server/saved_state { Tx }
import ../share/spelling { is_remark }

pub data Stamp { user_id: Text, at: Moment }

// The claims spell this out, so that a slip here isn't in them too.
pub fn Stamp.new(tx: Tx) -> Stamp { Stamp { user_id: tx.user_id, at: tx.now } }

// A form shows the message that follows the `where`.
pub type Reason = Text where is_remark(it), "Give a reason, in up to 500 characters."

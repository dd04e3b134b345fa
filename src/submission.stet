// What usages and synonyms have in common: a source, an author, and a specialist's decisions.
import ../share/spelling { is_remark }
import ./attribution { Reason, Stamp }

// A form shows the message that follows the `where`.
pub type Source = Text where is_remark(it), "Give the source, in up to 500 characters."

pub data Objection { stamp: Stamp, reason: Reason }

pub type Status =
  | waiting
  | approved(Stamp)
  | returned(Objection)
  | retired(approval: Stamp, objection: Objection)

// It keeps the retirement that it undid, which the status no longer has.
pub data Reinstatement { retirement: Objection, stamp: Stamp, reason: Reason }

// Something that's entered for a specialist to review.
pub data Submission<E> { entry: E, author: Stamp, status: Status = :waiting }

// It keeps its approval when it's retired.
pub fn Submission.approver_id(self) -> Text? {
  match @status {
    :approved(stamp) | :retired(stamp, _) => stamp.user_id
    :waiting | :returned(_) => none
  }
}

// A mark says that a species needs extra checks.
import ./attribution { Reason, Stamp }

pub type Concern = cites | threatened | restricted | lookalike | other

// Why a species needs extra checks, and what they are.
pub data Caution { concern: Concern, advice: Reason }

pub data Mark { caution: Caution, stamp: Stamp }

pub type MarkChange = saved(Caution) | removed(concern: Concern, reason: Reason)

// One adding, edit or removal, in the history of a species' mark.
pub data MarkEntry { change: MarkChange, stamp: Stamp }

// While a mark stands, it's the newest entry in its own history.
pub fn Mark.entry(self) -> MarkEntry {
  // `State.rules` calls this too, so a slip here would otherwise be in both.
  claim result.change == :saved(@caution) and result.stamp == @stamp

  MarkEntry { change: :saved(@caution), stamp: @stamp }
}

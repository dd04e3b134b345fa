// A mark says that a species needs extra checks.
import ./usage { Reason, Stamp }

pub type Concern = cites | threatened | restricted | lookalike | other

// Why a species needs extra checks, and what they are.
pub data Caution { concern: Concern, advice: Reason }

pub data Mark { caution: Caution, stamp: Stamp }

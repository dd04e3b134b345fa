// A synonym records that one source replaces a species' name by another.
import ./submission { Source, Submission }

// What the author wrote.
pub data Renaming { old_name: Text, new_name: Text, source: Source } where old_name != new_name

pub type Synonym = Submission<Renaming>

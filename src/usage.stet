// A usage records that one source gives a trade name, in a region, to some species.
import ../share/limits { max_species }
import ../share/spelling { is_name, key_of }
import ./submission { Source, Submission }

// A form shows the message that follows each `where`.
pub type TradeName = Text where is_name(it), "Enter a trade name of up to 80 characters."
pub type Region = Text where is_name(it), "Enter a region of up to 80 characters."

pub type SpeciesList = List<Text> where 1 <= it.size <= max_species

// What the author wrote.
pub data Entry { name: TradeName, region: Region, species: SpeciesList, source: Source }

pub type Usage = Submission<Entry>

// A trade name in a region, spelled as they're compared.
pub data Term { name: Text, region: Text }

pub fn Term.new(name: Str, region: Str) -> Term {
  Term { name: key_of(name), region: key_of(region) }
}

// A blank term means nothing. No usage can be given one, but an old one may have just "™" for its
// name or its region.
pub fn Term.is_blank(self) -> Bool { @name.is_empty() or @region.is_empty() }

pub fn Entry.term(self) -> Term {
  // matching_spec.stet calls this too, so a slip here would otherwise be in both.
  claim result.name == key_of(@name) and result.region == key_of(@region)

  Term(@name, @region)
}

// What an auditor copies from a shipment's papers.
import ./limits { max_name_length, max_names }

pub type Paper = invoice | permit | label | packing_list | bill_of_lading | certificate | other

pub table Paper.title(self) -> Str {
  :invoice        => "Invoice"
  :permit         => "Permit"
  :label          => "Label"
  :packing_list   => "Packing list"
  :bill_of_lading => "Bill of lading"
  :certificate    => "Certificate"
  :other          => "Other paper"
}

// This may be blank or nonsense, as a paper's words can be. The name is then reported as unknown.
pub type Words = Text where it.char_count() <= max_name_length, "Use up to 80 characters."

pub data Mention { paper: Paper, name: Words, region: Words }

pub type Mentions = List<Mention> where it.size <= max_names

pub fn Mention.caption(self) -> Text {
  region = if @region.is_blank() { "no region" } else { @region.trim() }
  "“{@name.trim()}” ({@paper.title().lower_ascii()}, {region})"
}

// The species and the marks that several files' scenes use.
import ../mark { Caution }

pub const anthotheca = "Khaya anthotheca"
pub const ivorensis = "Khaya ivorensis"
pub const senegalensis = "Khaya senegalensis"
pub const impetiginosus = "Handroanthus impetiginosus"
pub const serratifolius = "Handroanthus serratifolius"
pub const tabebuia = "Tabebuia serratifolia"
pub const tecoma = "Tecoma serratifolia"
pub const pseudostrobus = "Pinus pseudostrobus"
pub const hybrid_poplar = "Populus × canadensis"
pub const rosewood = "Dalbergia nigra"
pub const kosso = "Pterocarpus erinaceus"
pub const blackwood = "Dalbergia melanoxylon"

// They're in alphabetical order.
pub fn many_species(count: Int) -> List<Text> {
  List.filled_by(count, i => "Shorea z{Char(u8(97 + i / 26))}{Char(u8(97 + i % 26))}")
}

pub const ask_for_permit = Caution { concern: :cites, advice: "Ask for the export permit." }
pub const threatened = Caution { concern: :threatened, advice: "Check the origin." }
pub const easily_mistaken = Caution { concern: :lookalike, advice: "Check the end grain" }

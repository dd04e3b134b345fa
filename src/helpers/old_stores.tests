// Stores that earlier versions of the server wrote. `old_account` signs their people in.

// The server wrote this store when it still told "U.S.A." from "USA". It has the usages of
// `punctuated_team` in punctuation.tests, and also "™" in USA and "Teak" in "™", all approved by
// Sam. The admin saved Lot 7, with White oak (U.S.A.) and Mongolian oak (Russia).
pub const old_store = embed "../old_store/"

// The server wrote these stores on 2027-01-08, before it kept concerns or histories. The first is
// as `kosso_team` leaves it. In the second, Tia has gone on to change the concern to a ban, and Ann
// has then saved GH-2 with the same names.
pub const old_mark_store = embed "../old_mark_store/"
pub const old_ban_store = embed "../old_ban_store/"

// The server wrote this store before it read botanical names. It has the usages of `permit_team`,
// and Tia is a second specialist. Ann has saved GH-1, with Sapele and Khaya ivorensis (Ghana),
// BR-1, with Ipê (Brazil), and PE-1, with Tahuarí (Peru).
pub const old_permit_store = embed "../old_permit_store/"

// The server wrote this store on 2027-01-08, before anything could be reinstated. It has the usages
// of `permit_team` apart from Caïlcédrat, and Sam has retired Sapele. Tia has retired Ann's synonym
// for Tabebuia serratifolia.
pub const old_retired_store = embed "../old_retired_store/"

// The server wrote this store on 2027-01-08, before it refused second spellings. It has all that
// `pine_team` does, and Sam has approved Pioppo (Italy) for Populus canadensis. Bo's Fir (Greece)
// is waiting, with both spellings of Abies borisii-regis.
pub const old_poplar_store = embed "../old_poplar_store/"

// The limits that both the page and the server go by.
pub const max_name_length = 80
pub const max_remark_length = 500

// In one usage. A name such as meranti covers dozens.
pub const max_species = 300

// On one shipment's papers. Each gets a column in the result.
pub const max_names = 12

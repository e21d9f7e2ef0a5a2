// What stands in for an id where there's no such row. Each is the empty text, which can't be taken
// for a real id. The server makes every id itself, and `tx.new_id()` always gives 32 hex digits. An
// id that a caller sends is only saved once its row has been found.

// ## In place of an orchestra

// The owner of the private rows that are about several orchestras, so that none can open them. This
// one is saved, so its value can't change.
pub const the_library = ""

// A librarian looks at a set as this orchestra, which has no marks or bookings.
pub const no_orchestra = ""

// An orchestra is told that this one's marks would be erased, and not whose they really are.
pub const hidden_orchestra = ""

// The borrower of a `made_up_loan`, which has no claim on any set.
pub const stranger = ""

// ## In place of a loan

// A loan that's tried against a diary to see what would be in its way, and is never saved.
pub const made_up_loan = ""

// A request that's still being typed.
pub const unsaved_request = ""

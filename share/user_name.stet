pub const max_name_length = 100

// A member's name as it's saved. One that's being sent is a `blanks.NewName`.
pub type UserName = Text where not it.is_blank() and it.char_count() <= max_name_length

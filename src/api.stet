// What the routes' bodies have in common.

pub type Name = Text where 1 <= it.char_count() <= 253

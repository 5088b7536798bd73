// What a person or a feature is called. Names needn't be unique.
pub type Name = Text where 1 <= it.char_count() <= 200

// A mural, from its plan to its unveiling.

pub type Title = Text where 1 <= it.char_count() <= 200, "must have 1 to 200 characters"

pub data Mural { title: Title, organizer: Text }

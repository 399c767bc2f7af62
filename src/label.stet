// A short text that people write, such as a title or the name of a region.
import unicode

pub type Label = Text
  where it.size <= 200 and not unicode.trim(it).is_empty(),
    "must have 1 to 200 bytes, and not be blank"

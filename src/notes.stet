// Why someone gave, logged, replaced or voided a turn. All of the staff can read it.
import unicode

pub type Note = Text
  where not unicode.trim(it).is_empty() and it.char_count() <= 200, "must be 1 to 200 characters"

// What people call an account, a paper, a machine, a job or a section.
pub type Name = Text
  where not it.is_blank() and it.char_count() <= 100 and not it.has(0),
    "must have 1 to 100 characters, and can't be blank or have a NUL"

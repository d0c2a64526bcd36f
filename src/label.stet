const label_characters = ascii_set_where(c => c is 'a'..='z' | 'A'..='Z' | '0'..='9' | '-' | '_')

// What's written on a cabinet's door or a tray's tag. It can go in a path as it is.
pub type Label = Text
  where 1 <= it.size <= 64 and it.bytes.all(c => label_characters.has(c)),
    "must be 1 to 64 letters, digits, hyphens or underscores"

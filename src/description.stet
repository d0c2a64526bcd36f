pub const longest_description = 200

// Free text, such as a tray's sample, a stage's name or a cabinet's fault.
pub type Description = Text where it.char_count() <= longest_description

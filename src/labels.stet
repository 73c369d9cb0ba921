// A name, an address or a description that someone types.
pub type Label = Text where not it.is_blank() and it.size <= 200, "must be 1 to 200 bytes of text"

// A tag, and what its name may be.

// A header line, such as [White "Baba Sy"].
pub data Tag { name: Text, value: Text }

pub const name_bytes = ascii_set_where(c => c is 'A'..='Z' | 'a'..='z' | '0'..='9' | '_')

pub fn is_tag_name(name: [u8]) -> Bool {
  not name.is_empty() and name.all(byte => name_bytes.has(byte))
}

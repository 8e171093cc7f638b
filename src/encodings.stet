// Judges the encoding that a book's XML declaration names. Its samples would declare the same.
must not panic

// Says whether a comment, a processing instruction or a DOCTYPE is an XML declaration that names
// any encoding but UTF-8.
pub fn declares_other_encoding(remark: [u8]) -> Bool {
  if remark.words().first() != "<?xml".bytes { return false }
  rest = remark.cut_bytes("encoding").1 else return false
  value = rest.trim_start().strip_prefix("=") else return false
  not [`"UTF-8"`, "'UTF-8'"].any(name => value.trim_start().starts_with_no_case_ascii(name))
}

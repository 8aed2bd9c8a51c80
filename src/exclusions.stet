// The staff and test accounts that are left out of the results.

const padding = ascii_set(" \t")

// Reads a list with one id on each line. `lines` drops a byte order mark and Windows line endings.
pub fn parse(text: Str) -> Set<Text> {
  var ids = Set<Text>()
  for line in text.lines() {
    id = line.trim_chars(padding)
    if not id.is_empty() { ids.add(id) }
  }

  ids
}

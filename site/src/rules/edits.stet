// Tells a change to a list from a new list that has taken its place.
import ./grid

// It's the same list if its start and its end, taken together, keep most of the shorter text.
pub fn is_same_list(before: Str, after: Str) -> Bool {
  // A text box changes a file's line endings at the first edit.
  (earlier, later) = (grid.tidy(before), grid.tidy(after))
  if earlier.is_blank() or later.is_blank() { return false }
  kept = earlier.bytes.common_prefix(later).size + earlier.bytes.common_suffix(later).size
  kept * 2 > min(earlier.size, later.size)
}

test is_same_list {
  "12\n34\n56", "12\n3\n56"           => true
  "12\n34", "December\n12\n34"        => true
  "12\n34\n56\n78", "78"              => true
  "12\r\n34\r\n56", "12\n34\n5"       => true
  "Sum\n12\n34\n56", "Sum\n78\n90\n1" => false
  "12\n34", "\n"                      => false
}

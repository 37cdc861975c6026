// Tells a change to a list from a new list that has taken its place.
import ./pasted_text

// It's the same list if its start and its end, taken together, keep most of the shorter text, or
// if the two share most of their lines.
pub fn is_same_list(before: Str, after: Str) -> Bool {
  // A text box changes a file's line endings at the first edit.
  (earlier, later) = (pasted_text.tidy(before), pasted_text.tidy(after))
  if earlier.is_blank() or later.is_blank() { return false }
  kept = earlier.bytes.common_prefix(later).size + earlier.bytes.common_suffix(later).size
  kept * 2 > min(earlier.size, later.size) or share_most_lines(before, after)
}

// Whether over half of the shorter list's lines are in the other too, in any order. Of two that are
// as long, either may be called the shorter.
pub fn share_most_lines(before: Str, after: Str) -> Bool {
  (earlier, later) = (pasted_text.tidy(before), pasted_text.tidy(after))
  (one, other) = (filled_lines(earlier), filled_lines(later))
  (one.size <= other.size and are_mostly_in(one, other))
    or (other.size <= one.size and are_mostly_in(other, one))
}

// Blank lines would make any two double-spaced lists alike.
fn filled_lines(text: Str) -> List<Str> { text.lines().filter(line => not line.is_blank()) }

fn are_mostly_in(lines: [Str], others: [Str]) -> Bool {
  known = Set.of(others)
  lines.count(line => known.has(line)) * 2 > lines.size
}

test is_same_list {
  "12\n34\n56", "12\n3\n56"            => true
  "12\n34", "December\n12\n34"         => true
  "12\n34\n56\n78", "78"               => true
  "12\r\n34\r\n56", "12\n34\n5"        => true
  "Sum\n12\n34\n56", "Sum\n78\n90\n1"  => false
  "1\n59\n59\n59\n2", "3\n4\n59\n5\n6" => true
  "3\n4\n59\n5\n6", "1\n59\n59\n59\n2" => true
  "1\n59\n59\n59\n2", "3\n4\n59\n5"    => false
  "12\n34", "\n"                       => false
}

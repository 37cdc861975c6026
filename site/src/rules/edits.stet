// Tells a change to a list from a new list that has taken its place.
import ./pasted_text

// Typing and pasting in the box are both edits.
pub type Change = edited | file_opened

// It's the same list if the two share most of their lines. But one key can change most of a short
// list's lines, so after an edit it's also enough that the start and the end keep most of the text.
// That isn't enough for a file, since another export would begin with the same headings.
pub fn is_same_list(before: Str, after: Str, change: Change) -> Bool {
  // A text box changes a file's line endings at the first edit.
  (earlier, later) = (pasted_text.tidy(before), pasted_text.tidy(after))
  if earlier.is_blank() or later.is_blank() { return false }
  (change is :edited and share_most_at_ends(earlier, later)) or share_most_lines(earlier, later)
}

fn share_most_at_ends(earlier: Str, later: Str) -> Bool {
  kept = earlier.bytes.common_prefix(later).size + earlier.bytes.common_suffix(later).size
  kept * 2 > min(earlier.size, later.size)
}

// Whether over half of the shorter list's lines are in the other too, in any order. Of two that are
// as long, either may be called the shorter.
fn share_most_lines(earlier: Str, later: Str) -> Bool {
  // Blank lines would make any two double-spaced lists alike.
  (one, other) = (pasted_text.filled(earlier.lines()), pasted_text.filled(later.lines()))
  (one.size <= other.size and are_mostly_in(one, other))
    or (other.size <= one.size and are_mostly_in(other, one))
}

fn are_mostly_in(lines: [Str], others: [Str]) -> Bool {
  known = Set.of(others)
  lines.count(line => known.has(line)) * 2 > lines.size
}

test is_same_list {
  "12\n34\n56", "12\n3\n56", :edited            => true
  "12\n34", "December\n12\n34", :edited         => true
  "12\n34\n56\n78", "78", :edited               => true
  "12\r\n34\r\n56", "12\n34\n5", :edited        => true
  "Sum\n12\n34\n56", "Sum\n78\n90\n1", :edited  => false
  "1\n59\n59\n59\n2", "3\n4\n59\n5\n6", :edited => true
  "3\n4\n59\n5\n6", "1\n59\n59\n59\n2", :edited => true
  "1\n59\n59\n59\n2", "3\n4\n59\n5", :edited    => false
  "12\n34", "12\n345", :edited                  => true
  "12\n34", "12\n345", :file_opened             => false
  "12\n34\n56", "56\r\n34\r\n7", :file_opened   => true
  "12\n34", "\n", :edited                       => false
}

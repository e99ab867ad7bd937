// The ways that an analysis says that an oxide wasn't detected.
import ./input

pub const marks: List<Text> = ["", "-", "nd", "n.d.", "na", "n.a.", "bd", "b.d.", "bdl", "b.d.l."]

pub fn is_not_detected(cell: Str) -> Bool {
  if cell.strip_prefix("<") is some(limit) { return input.parse_number(limit.trim()) is not none }
  marks.any(mark => mark.equals_no_case_ascii(cell))
}

// Bits of wording that the sheet, the key and the steps share.

// The letter that names the tap at this index.
pub fn letter(index: Size) -> Text { "ABCDEF"[index..index + 1] }

// Joins the items as in "a, b and c".
pub fn listed(items: [Text]) -> Text {
  if items.size <= 1 { return items.join("") }
  "{items[..items.size - 1].join(", ")} and {items[items.size - 1]}"
}

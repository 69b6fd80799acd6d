// What ends a line, in all three of the owner's lists.

// Old Macs and word processors have other line breaks. If one was missed, a run would cross it, or
// a record would pass for more columns of the one before.
pub fn with_plain_endings(text: Str) -> Text {
  var plain = text.replace("\r\n", "\n")
  for ending in ["\r", "\u{b}", "\u{c}", "\u{85}", "\u{2028}", "\u{2029}"] {
    plain = plain.replace(ending, "\n")
  }

  plain
}

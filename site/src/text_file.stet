// Reads a file that the owner has chosen.
import browser

// Returns none unless it's text. Excel in Korea saves a CSV as EUC-KR, and not as UTF-8.
pub fn read_text(file: File) -> Text? {
  bytes = try await Files.read_bytes(file)
  if bytes.has(0) { return none }
  if bytes.utf8() is some(text) {
    Text(text.strip_prefix("\u{feff}") else text)
  } else {
    TextDecoder("euc-kr").decode(bytes)
  }
}

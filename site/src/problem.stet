// What's wrong with a line that the owner pasted.

// The readers of a single line fail with this.
pub data Unreadable { reason: Text }

pub data Problem { line: Int, reason: Text }

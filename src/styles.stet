// What each color means. No meaning depends on color alone.
import extra/tui { Style }

pub const plain = Style {}
pub const heading = Style { bold: true }
pub const quiet = Style { dim: true }
pub const key = Style { color: :cyan, bold: true }
pub const carried = Style { color: :cyan, bold: true }
pub const marker = Style { color: :yellow }
pub const member = Style { color: :green, bold: true }
pub const intruder = Style { color: :red }
pub const named = Style { color: :green }
pub const problem = Style { color: :red, bold: true }

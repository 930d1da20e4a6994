// Color is never the only sign of something, since a terminal may have none.
import extra/tui { Style }

pub const plain = Style {}
pub const muted = Style { dim: true }
pub const strong = Style { bold: true }
pub const bad = Style { color: :red, bold: true }
pub const warning = Style { color: :yellow }
pub const good = Style { color: :green }

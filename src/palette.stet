// The game's colors. They only add to what its symbols say, so it can be played without them.
// Some terminals round each to one of 16, and palette.tests checks that they stay apart there.
import extra/tui { Style }

fn ink(color: u8, background: u8, bold: Bool = false) -> Style {
  Style { color: :numbered(color), background: :numbered(background), bold }
}

pub const mist = ink(241, 237)
pub const lantern = ink(222, 237, bold: true)
pub const water = ink(32, 24)
pub const current = ink(117, 26)
pub const eddy = ink(231, 26, bold: true)
pub const still_eddy = ink(231, 24, bold: true)
pub const log = ink(223, 94)
pub const stone = ink(16, 250, bold: true)
pub const grass = ink(77, 22)
pub const address = ink(226, 28, bold: true)
pub const carrier = ink(231, 160, bold: true)
pub const splash = ink(231, 39, bold: true)

// A key is tagged with what pressing it would do.
pub const safe_key = ink(16, 120, bold: true)
pub const sinking_key = Style { ..ink(16, 209, bold: true), underline: true }
pub const goal_key = ink(16, 226, bold: true)

// Black on bright pink, and a key keeps its underline. The colors are given the other way round and
// then reversed, since reverse video also shows on a terminal that has no color.
pub fn hinted(style: Style) -> Style {
  Style { ..style, color: :numbered(213), background: :numbered(16), reverse: true }
}

pub const plain = Style {}
pub const strong = Style { bold: true }
pub const muted = Style { dim: true }

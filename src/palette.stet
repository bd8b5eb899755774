// The game's colors. They only add to what its symbols say, so it can be played without them.
import extra/tui { Style }

fn ink(color: u8, background: u8, bold: Bool = false) -> Style {
  Style { color: :numbered(color), background: :numbered(background), bold }
}

pub const mist = ink(241, 238)
pub const lantern = ink(222, 238, bold: true)
pub const water = ink(31, 24)
pub const current = ink(117, 31)
pub const eddy = ink(231, 31, bold: true)
pub const log = ink(223, 94)
pub const stone = ink(16, 250, bold: true)
pub const grass = ink(71, 22)
pub const address = ink(226, 28, bold: true)
pub const carrier = ink(231, 160, bold: true)
pub const splash = ink(231, 39, bold: true)

// A key is tagged with what pressing it would do.
pub const safe_key = ink(16, 120, bold: true)
pub const sinking_key = ink(16, 208, bold: true)
pub const goal_key = ink(16, 226, bold: true)

pub const plain = Style {}
pub const strong = Style { bold: true }
pub const muted = Style { dim: true }

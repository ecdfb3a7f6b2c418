// The colors that more than one file paints with. style.css has those that the keypad shares.

pub const pit = "#1e1511"
pub const ink = "#3a2412"
pub const cream = "#fff3d6"
pub const ivory = "#fff6df"
pub const gold = "#ffc933"
pub const barn_red = "#c2402b"
pub const ribbon_blue = "#24508c"

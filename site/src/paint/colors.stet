// The colors of the plumbing, which the pipes, the hydrant and the valves share.

pub const water = "#35b8f0"
pub const emptiness = "#1c1a1f"
pub const shade = "rgb(4 8 18 / 0.4)"

pub data Metal { edge: Str, body: Str, shine: Str }

pub const copper = Metal { edge: "#3b1a0c", body: "#cd7540", shine: "#f6b583" }
pub const tarnish = Metal { edge: "#24222a", body: "#7b7178", shine: "#a49ba0" }
pub const brass = Metal { edge: "#4a3008", body: "#dfa838", shine: "#ffe28e" }
pub const verdigris = Metal { edge: "#0c3029", body: "#3fae8f", shine: "#a4ecd3" }

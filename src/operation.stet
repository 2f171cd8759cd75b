// What a caller can ask of a brush. src/stamping.stet defines each operation, and src/applying.stet
// carries it out.

pub type Operation = grow | shrink | open | close | inner_outline | outer_outline | outline

// What's beyond the mask's border. It's either left out of account, or at level 0.
pub type Outside = ignored | unselected

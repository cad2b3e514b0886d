// The engraving's sheet of paper, and where things go on it.
import ./camera { Rect }

pub const width = 720
pub const height = 960
pub const border = Rect { left: 24.0, top: 24.0, right: 696.0, bottom: 900.0 }
pub const tower_frame = Rect { left: 44.0, top: 36.0, right: 676.0, bottom: 886.0 }

// The moment of the day that's on show.
import ./rules/bells { Minute }

// The page opens late in the wet lunch, when the two designs already look different.
pub var minute: Minute = 282

pub fn go_to(target: Minute) { @minute = target }

// What's sensed on the voyage that `with_server` gives. A crew that always steers N is lost at Z1.

// The first watch is sailed NW, and ends at S14.
pub const first_swell = "the long swell runs true, on the port beam (from SW)"
pub const first_star = "the Paddle star rises on the starboard quarter"
pub const first_birds = "birds make for land on the starboard quarter (to E)"
pub const first_cross = "the cross swell runs true, dead astern (from SE)"

// The second watch, if it's sailed N, ends at R13.
pub const second_swell = "the long swell runs true, on the port quarter (from SW)"
pub const second_star = "the Paddle star rises on the starboard beam"

// How the silk is shown: its color, and which layers of the picture have faded in or out.
import ./breed { Breed }
import ./player

pub table Showing | label: Str | tip: Str {
  silk            | "Silk"     | "See the cocoon as it is"
  inside          | "Inside"   | "Look through the near half of the wall"
  wall            | "Wall"     | "See how thick the worm finds each patch"
}

pub var showing = Showing.silk
pub var breed = Breed.golden

// How far the near wall has faded out, and the map of the wall has faded in, from 0 to 1.
pub var opened: F32 = 0
pub var mapped: F32 = 0

// How far the supports have faded back for reeling.
pub var faded: F32 = 0

pub fn show(chosen: Showing) { @showing = chosen }
pub fn choose_breed(chosen: Breed) { @breed = chosen }

pub fn fade(seconds: F32) {
  @opened = (@opened + seconds * (if @showing == :inside { 3 } else { -3 })).clamp(0, 1)
  @mapped = (@mapped + seconds * (if @showing == :wall { 3 } else { -3 })).clamp(0, 1)
  @faded = (@faded + seconds * (if player.tally is none { -3 } else { 3 })).clamp(0, 1)
}

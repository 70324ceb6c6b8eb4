// What the player has written on the back of the card.
import json { Json }
import ./land { Plot }
import ./tile { Tile }
import ./town { Generation }

// `generation` is the one that it was written to. Those after it inherit it.
pub data Amendment { change: Change, generation: Generation }

pub type Change = correction(Correction)

// `replaced` is none where the player filled a green.
pub data Correction { plot: Plot, tile: Tile, replaced: Tile? }

pub Amendment is Json {
  version = 2
  fn upgrade(take old: AmendmentV1) -> Amendment {
    correction = Correction { plot: old.plot, tile: old.tile, replaced: old.replaced }
    Amendment { change: :correction(correction), generation: old.generation }
  }
}

pub Change is Json
pub Correction is Json

// This is how an amendment was saved when it could only be a correction.
data AmendmentV1 { plot: Plot, tile: Tile, replaced: Tile?, generation: Generation }
pub AmendmentV1 is Json

pub fn Amendment.corrects(self, plot: Plot) -> Bool {
  @change is :correction(correction) and correction.plot == plot
}

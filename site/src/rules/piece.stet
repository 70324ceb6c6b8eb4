import json { Json }
import ./customs { Idea }
import ./tile { Tile }

// What stands on a plot, and which generation put it there. Grandmother's is generation 0.
pub data Piece { work: Work, generation: Int }

pub type Work =
  | placed(tile: Tile)         // The player put it there, in the hamlet or as a correction.
  | built(idea: Idea)          // The builders copied it from an example.
  | green(around: List<Tile>)  // The builders had no unstruck custom that fits among these tiles.

pub Piece is Json
pub Work is Json

pub fn Piece.tile(self) -> Tile? {
  // The builders and the claims about them both see a plot through this, so it mustn't hide a tile.
  claim (result is none) == (@work is :green(_))
  claim if @work is :placed(tile) { result == tile }
  claim if @work is :built(idea) { result == idea.tile }

  match @work {
    :placed(tile) => tile
    :built(idea) => idea.tile
    :green(_) => none
  }
}

pub fn Piece.is_players(self) -> Bool { @work is :placed(_) }

pub fn Piece.is_green(self) -> Bool { @work is :green(_) }

// Whether the player placed it in this generation.
pub fn Piece.is_lesson_of(self, generation: Int) -> Bool {
  @is_players() and @generation == generation
}

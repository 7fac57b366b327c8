// What the stage is showing, which is the open concert or a line of the notes, and whether the
// player can act on it.
import fields
import ./concerts
import ./game { yawn_count }
import ./notes { Line }
import ./results { Conductor }
import ./show

// A line of either concert's notes, counting from 0.
pub data Bookmark { conductor: Conductor, at: Int }
pub Bookmark is fields.Fields

pub var bookmark: Bookmark? = none

pub fn set_bookmark(place: Bookmark?) { @bookmark = place }

pub fn line_at(place: Bookmark) -> Line? { results.notes_of(place.conductor)?.lines.get(place.at) }

// The line that's being looked back at. There are no notes while a move can still be made.
pub live line: Line? = if @bookmark is some(place) { line_at(place) } else { none }
pub live is_looking_back = @line is not none

// The choir that a forecast is about.
pub live at_rest = @line?.choir else concerts.current.choir

pub live on_stage = show.playback?.choir() else @at_rest
pub live can_move = show.scene == :still and not concerts.current.is_over()
pub live can_choose = @can_move or (show.scene == :still and @is_looking_back)

pub live yawns_left = if @bookmark is some(place) {
  yawn_count - place.at - if show.playback is none { 0 } else { 1 }
} else {
  concerts.current.yawns_left()
}

// The last yawn has to play out before the program is shown.
pub live shows_program = concerts.current.is_over() and show.scene != :yawning

// The review would give away the total while the rows are being scored.
pub live shows_review = @shows_program and show.scene is :still | :replaying | :recalling

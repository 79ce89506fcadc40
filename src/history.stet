// What it means for the list and the output to be true to what was said. All of this is for proofs,
// and none of it is built. A speaker's track has a piece for each tick.

import ./detector { Label }
import ./player { Lost, Played, Stretch }

pub type Fate = kept | trimmed | lost | ignored

// One chunk of a speaker's track, and what the player did with it.
pub spec data Piece { label: Label, chunk: List<u8>, fate: Fate }

// Only a pause is trimmed, and only what's outside every remark is ignored.
pub spec fn Piece.is_fair(self) -> Bool {
  match @label {
    :speech | :lead_in(_) | :tail => @fate is :kept | :lost
    :pause => @fate is :kept | :trimmed
    :idle => @fate is :ignored
  }
}

pub spec fn is_listed(losses: [Lost], speaker: Int, time: Int) -> Bool {
  any loss in losses {
    loss.speaker == speaker and loss.spoken.from <= time < loss.spoken.to
  }
}

// Every chunk that was lost is listed, and no other is.
pub spec fn lists_losses(losses: [Lost], tracks: [List<Piece>]) -> Bool {
  (every loss in losses {
    loss.speaker < tracks.size and loss.spoken.from < loss.spoken.to <= tracks[loss.speaker].size
  })
    and every speaker, track in tracks {
      every time, piece in track { (piece.fate is :lost) == is_listed(losses, speaker, time) }
    }
}

// No chunk is listed twice.
pub spec fn are_apart(losses: [Lost]) -> Bool {
  every j, later in losses {
    every i in 0..j {
      losses[i].speaker != later.speaker or losses[i].spoken.to <= later.spoken.from
    }
  }
}

// The stretch starts where a remark does, and has nothing from outside that remark.
pub spec fn starts_remark(track: [Piece], spoken: Stretch) -> Bool {
  spoken.from <= spoken.to <= track.size
    and (spoken.from == 0 or track[spoken.from - 1].label is :idle)
    and every time in spoken.from..spoken.to { track[time].label is not :idle }
}

pub spec fn is_whole_remark(track: [Piece], spoken: Stretch) -> Bool {
  starts_remark(track, spoken)
    and spoken.from < spoken.to < track.size
    and track[spoken.to].label is :idle
}

// The chunks that were kept, in the order that they were spoken.
pub spec fn kept_sound(pieces: [Piece]) -> List<List<u8>> {
  opaque

  claim result.size == pieces.count(piece => piece.fate is :kept)

  pieces.filter(piece => piece.fate is :kept).map(piece => piece.chunk)
}

pub proof fn one_more_piece(pieces: [Piece], last: Piece) {
  spec added = if last.fate is :kept { [last.chunk] } else { [] }
  claim kept_sound(pieces + [last]) == kept_sound(pieces) + added
}

pub spec fn is_in_a_row(rows: [Played], speaker: Int, time: Int) -> Bool {
  any row in rows {
    row.speaker == speaker and row.spoken.from <= time < row.spoken.to
  }
}

// Every remark is played or listed as lost: so is each chunk of its speech, lead-ins and tails.
pub spec fn leaves_nothing_out(rows: [Played], losses: [Lost], tracks: [List<Piece>]) -> Bool {
  every speaker, track in tracks {
    every time, piece in track {
      piece.is_fair() and match piece.fate {
        :kept => is_in_a_row(rows, speaker, time)
        :lost => is_listed(losses, speaker, time)
        :trimmed | :ignored => true
      }
    }
  }
}

// What it means for the list and the output to be true to what was said. All of this is for proofs,
// and none of it is built. A speaker's track has a piece for each tick.

import ./detector { Label }
import ./player { Lost }

pub type Fate = kept | trimmed | lost | ignored

// One chunk of a speaker's track, and what the player did with it.
pub spec data Piece { label: Label, chunk: List<u8>, fate: Fate }

// Only a pause is trimmed, and only what's outside every remark is ignored.
pub spec fn Piece.is_fair(self) -> Bool {
  match @label {
    :speech | :lead_in(_) | :tail => @fate is :kept | :lost
    :pause => @fate is :kept | :trimmed
    :idle => @fate is :ignored
  }
}

pub spec fn is_listed(losses: [Lost], speaker: Int, time: Int) -> Bool {
  any loss in losses {
    loss.speaker == speaker and loss.spoken.from <= time < loss.spoken.to
  }
}

// Every chunk that was lost is listed, and no other is.
pub spec fn lists_losses(losses: [Lost], tracks: [List<Piece>]) -> Bool {
  (every loss in losses {
    loss.speaker < tracks.size and loss.spoken.from < loss.spoken.to <= tracks[loss.speaker].size
  })
    and every speaker, track in tracks {
      every time, piece in track { (piece.fate is :lost) == is_listed(losses, speaker, time) }
    }
}

// No chunk is listed twice.
pub spec fn are_apart(losses: [Lost]) -> Bool {
  every j, later in losses {
    every i in 0..j {
      losses[i].speaker != later.speaker or losses[i].spoken.to <= later.spoken.from
    }
  }
}

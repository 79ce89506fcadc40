// What it means for the list and the output to be true to what was said. All of this is for proofs,
// and none of it is built. A speaker's track has a piece for each tick.

import ./detector { Role }
import ./player { Lost, Outcome, Played, Interval }

pub type Fate = kept | trimmed | lost | ignored

// One chunk of a speaker's track, and what the player did with it.
pub spec data Piece { role: Role, chunk: List<u8>, fate: Fate }

// All that a finished player promises.
pub spec fn is_faithful(outcome: Outcome, silent_byte: u8) -> Bool {
  Outcome { played, lost, tracks, output } = outcome
  leaves_nothing_out(played, lost, tracks)
    and lists_losses(lost, tracks)
    and are_apart(lost)
    and are_played_once(played)
    and is_silent_between(played, output, silent_byte)
    and every row in played {
      tracks.get(row.speaker) is some(track)
        and is_whole_remark(track, row.spoken)
        and is_true(row, track, output)
        and adds_up(row, lost)
    }
}

// Only a pause is trimmed, and only what's outside every remark is ignored.
pub spec fn Piece.is_fair(self) -> Bool {
  match @role {
    :speech | :lead_in(_) | :tail => @fate is :kept | :lost
    :pause => @fate is :kept | :trimmed
    :idle => @fate is :ignored
  }
}

pub spec fn is_listed(losses: [Lost], speaker: Int, time: Int) -> Bool {
  any loss in losses {
    loss.speaker == speaker and loss.spoken.from <= time < loss.spoken.to
  }
}

// Every chunk that was lost is listed, and no other is.
pub spec fn lists_losses(losses: [Lost], tracks: [List<Piece>]) -> Bool {
  (every loss in losses {
    loss.speaker < tracks.size and loss.spoken.from < loss.spoken.to <= tracks[loss.speaker].size
  })
    and every speaker, track in tracks {
      every time, piece in track { (piece.fate is :lost) == is_listed(losses, speaker, time) }
    }
}

// No chunk is listed twice.
pub spec fn are_apart(losses: [Lost]) -> Bool {
  every j, later in losses {
    every i in 0..j {
      losses[i].speaker != later.speaker or losses[i].spoken.to <= later.spoken.from
    }
  }
}

// No remark has two rows.
pub spec fn are_played_once(rows: [Played]) -> Bool {
  every j, later in rows {
    every i in 0..j {
      rows[i].speaker != later.speaker or rows[i].spoken.from < later.spoken.from
    }
  }
}

// The interval starts where a remark does, and has nothing from outside that remark.
pub spec fn starts_remark(track: [Piece], spoken: Interval) -> Bool {
  spoken.from <= spoken.to <= track.size
    and (spoken.from == 0 or track[spoken.from - 1].role is :idle)
    and every time in spoken.from..spoken.to { track[time].role is not :idle }
}

pub spec fn is_whole_remark(track: [Piece], spoken: Interval) -> Bool {
  starts_remark(track, spoken)
    and spoken.from < spoken.to < track.size
    and track[spoken.to].role is :idle
}

// The chunks that were kept, in the order that they were spoken.
pub spec fn kept_sound(pieces: [Piece]) -> List<List<u8>> {
  opaque

  claim result.size == pieces.count(piece => piece.fate is :kept)

  pieces.filter(piece => piece.fate is :kept).map(piece => piece.chunk)
}

pub proof fn one_more_piece(pieces: [Piece], last: Piece) {
  spec added = if last.fate is :kept { [last.chunk] } else { [] }
  claim kept_sound(pieces + [last]) == kept_sound(pieces) + added
}

pub spec fn is_in_a_row(rows: [Played], speaker: Int, time: Int) -> Bool {
  any row in rows {
    row.speaker == speaker and row.spoken.from <= time < row.spoken.to
  }
}

// Every remark is played or listed as lost: so is each chunk of its speech, lead-ins and tails.
pub spec fn leaves_nothing_out(rows: [Played], losses: [Lost], tracks: [List<Piece>]) -> Bool {
  every speaker, track in tracks {
    every time, piece in track {
      piece.is_fair() and match piece.fate {
        :kept => is_in_a_row(rows, speaker, time)
        :lost => is_listed(losses, speaker, time)
        :trimmed | :ignored => true
      }
    }
  }
}

// Where a row says that its remark was played, the output has just what was kept of that remark.
pub spec fn is_true(row: Played, track: [Piece], output: [List<u8>]) -> Bool {
  opaque

  Played { spoken, played, .. } = row
  if not (spoken.from < spoken.to <= track.size and played.from < played.to <= output.size) {
    return false
  }

  pieces = track[spoken.from..spoken.to]
  output[played.from..played.to] == kept_sound(pieces) and row.trimmed == count_trimmed(pieces)
}

pub spec fn count_trimmed(pieces: [Piece]) -> Int { pieces.count(piece => piece.fate is :trimmed) }

pub proof fn stays_true(
  row: Played,
  track: [Piece],
  output: [List<u8>],
  more: [Piece],
  longer: [List<u8>],
) {
  require is_true(row, track, output), track.is_prefix_of(more), output.is_prefix_of(longer)

  about is_true(row, track, output), is_true(row, more, longer)

  claim is_true(row, more, longer)
}

// Nothing is played that the list doesn't mention.
pub spec fn is_silent_between(rows: [Played], output: [List<u8>], silent_byte: u8) -> Bool {
  every at, chunk in output {
    (every byte in chunk { byte == silent_byte })
      or any row in rows { row.played.from <= at < row.played.to }
  }
}

// A remark's spoken length is its played, trimmed and lost lengths together.
pub spec fn adds_up(row: Played, losses: [Lost]) -> Bool {
  Played { speaker, spoken, played, trimmed } = row
  lost = range_list(spoken.from, spoken.to).count(time => is_listed(losses, speaker, time))
  spoken.to - spoken.from == played.to - played.from + trimmed + lost
}

pub proof fn a_true_row_adds_up(
  row: Played,
  losses: [Lost],
  tracks: [List<Piece>],
  output: [List<u8>],
) {
  require row.speaker < tracks.size, lists_losses(losses, tracks)

  spec track = tracks[row.speaker]

  require is_true(row, track, output),
    is_whole_remark(track, row.spoken),
    every piece in track { piece.is_fair() }

  claim adds_up(row, losses)

  unfold is_true(row, track, output)
  prove every to in row.spoken.from..row.spoken.to + 1 {
    spec pieces = track[row.spoken.from..to]
    spec lost = range_list(row.spoken.from, to).count(time => is_listed(losses, row.speaker, time))
    pieces.size == kept_sound(pieces).size + count_trimmed(pieces) + lost
  }
}

// The chunk is in the output, during the turn of the remark that it was spoken in.
pub spec fn is_played(outcome: Outcome, speaker: Int, time: Int, chunk: [u8]) -> Bool {
  any row in outcome.played {
    row.speaker == speaker
      and row.spoken.from <= time < row.spoken.to
      and any at in row.played.from..row.played.to { outcome.output.get(at) == chunk }
  }
}

pub proof fn kept_chunks_are_played(outcome: Outcome, silent_byte: u8) {
  require is_faithful(outcome, silent_byte)

  claim every speaker, track in outcome.tracks {
    every time, piece in track {
      if piece.fate is :kept { is_played(outcome, speaker, time, piece.chunk) }
    }
  }

  prove every row in outcome.played {
    has_kept_chunks(row, outcome.tracks[row.speaker], outcome.output)
  } by {
    a_true_row_has_its_chunks(row, outcome.tracks[row.speaker], outcome.output)
  }
}

spec fn has_kept_chunks(row: Played, track: [Piece], output: [List<u8>]) -> Bool {
  every time, piece in track {
    if piece.fate is :kept and row.spoken.from <= time < row.spoken.to {
      any at in row.played.from..row.played.to { output.get(at) == piece.chunk }
    }
  }
}

proof fn a_true_row_has_its_chunks(row: Played, track: [Piece], output: [List<u8>]) {
  require is_true(row, track, output)

  claim has_kept_chunks(row, track, output)

  unfold is_true(row, track, output)
}

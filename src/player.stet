// Plays remarks one at a time.
//
// Time is counted in chunks. In each tick the player hears one chunk from every speaker, adds those
// that belong to a remark to that remark's chain, and plays one chunk from the oldest remark.

part player_terms

import ./detector { Role }
import ./history { Fate, Piece }
import ./pace { Pace }
import ./pool { Chain, Pool }

// One speaker's chunk for this tick.
pub data Heard { role: Role, chunk: List<u8> }

const nothing = Heard { role: :idle, chunk: [] }

// The chunks from `from` up to, but not including, `to`.
pub data Interval { from: Size, to: Size }

pub data Played { speaker: Size, spoken: Interval, played: Interval, trimmed: Size }
pub data Lost { speaker: Size, spoken: Interval }

// What became of the remarks. One that was lost entirely is only in `lost`. The last two fields
// let `history.is_faithful` compare that with all that was heard and played.
pub data Outcome {
  played: List<Played>,
  lost: List<Lost>,
  tracks: ProofOnly<List<List<Piece>>> = proof_only([]),
  output: ProofOnly<List<List<u8>>> = proof_only([]),
}

type Remark {
  speaker: Size,
  spoken: Interval,  // So far.
  chain: Chain,
  silence_before: Size,  // For how long nobody had been speaking when it began.
  pause_size: Size = 0,  // The length so far of the pause that its speaker is in.
  trimmed: Size = 0,
  last_loss: Size? = none,  // An index into the player's `lost`.
}

pub type Player {
  pub readonly silent_byte: u8,
  pace: Pace,
  pool: Pool,
  now: Size = 0,
  queue: Deque<Remark> = Deque(),  // In the order that they began. Only the first may play.
  retired: Size = 0,               // How many remarks have left the queue.
  open: List<Size> = [],           // Those still being spoken, as `retired` plus a queue index.
  is_talking: List<Bool>,          // Whether each speaker has one of them.
  playing_since: Size? = none,
  heard_until: Size = 0,  // The end of the last chunk of a remark that was heard.
  played: List<Played> = [],
  lost: List<Lost> = [],
  pub readonly tracks: ProofOnly<List<List<Piece>>>,  // All that it has heard from each speaker.
  pub readonly output: ProofOnly<List<List<u8>>> = proof_only([]),  // All that it has played.
}
  // Remarks take turns, in the order that they began.
  claim take_turns(@played)
  claim every done in @played { done.played.to <= (@playing_since else @now) }
  claim every i in 0..@queue.size {
    @queue[i].spoken.from <= @now
      and (every j in 0..i { @queue[j].spoken.from <= @queue[i].spoken.from })
      and every done in @played { done.spoken.from <= @queue[i].spoken.from }
  }

  // None of them has two turns.
  claim history.are_played_once(@played)
  claim every i in 0..@queue.size {
    spec (speaker, from) = (@queue[i].speaker, @queue[i].spoken.from)
    (every j in 0..i { @queue[j].speaker != speaker or @queue[j].spoken.from < from })
      and every done in @played { done.speaker != speaker or done.spoken.from < from }
  }

  claim if @playing_since is some(since) {
    @queue.size > 0 and @queue[0].spoken.from <= since <= @now
  }

  // A remark only lengthens a loss of its own speaker's.
  claim every i in 0..@queue.size {
    if @queue[i].last_loss is some(loss) {
      loss < @lost.size and @lost[loss].speaker == @queue[i].speaker
    }
  }

  claim every lost in @lost { lost.spoken.from < lost.spoken.to }

  // The pool holds the remarks' chains, and nothing else.
  claim every i in 0..@queue.size {
    @queue[i].chain.id == @retired + i and @pool.holds(@queue[i].chain)
  }

  claim @pool.used == @queue.items().sum(remark => remark.chain.size)
  claim @pace.catch_up <= @pool.capacity and @pool.capacity > 0

  // Each speaker who's talking has exactly one open remark.
  claim every number in @open { @retired <= number < @retired + @queue.size }
  claim every j in 0..@open.size {
    every i in 0..j {
      @open[i] < @open[j]
        and @queue[@open[i] - @retired].speaker != @queue[@open[j] - @retired].speaker
    }
  }
  claim every i in 0..@queue.size { @queue[i].speaker < @is_talking.size }
  claim every number in @open { @is_talking[@queue[number - @retired].speaker] }
  claim every speaker, is_talking in @is_talking {
    if is_talking {
      any number in @open { @queue[number - @retired].speaker == speaker }
    }
  }

  // No silence is kept twice. One that's before a remark came after all the earlier ones had ended.
  claim keep_silences_once(@played)
  claim every i in 0..@queue.size {
    spec quiet_from = @queue[i].spoken.from - @queue[i].silence_before
    if @queue[i].silence_before > 0 {
      (every done in @played { done.spoken.to <= quiet_from }) and every j in 0..i {
        not @open.has(@retired + j) and @queue[j].spoken.to <= quiet_from
      }
    }
  }

  claim @heard_until <= @now and every done in @played { done.spoken.to <= @heard_until }
  claim every i in 0..@queue.size {
    @open.has(@retired + i) or @queue[i].spoken.to <= @heard_until
  }

  // The gap since the last turn is no longer than the next remark's silence.
  claim if @played.last() is some(last) {
    spec gap = (@playing_since else @now) - last.played.to
    if @queue.size == 0 {
      @heard_until <= last.played.to
    } else if @playing_since is none
        and @queue[0].chain.size == 0
        and @queue[0].spoken.from < @now {
      gap == 0
    } else {
      gap <= @queue[0].silence_before
    }
  }

  // What became of each chunk.
  claim @tracks.size == @is_talking.size
  claim every track in @tracks {
    every piece in track { piece.is_fair() }
  }
  claim history.lists_losses(@lost, @tracks) and history.are_apart(@lost)

  // Each remark runs from one idle chunk to the next, and each chunk that's kept is in a remark.
  claim every speaker, track in @tracks {
    @is_talking[speaker] or track.size == 0 or track[track.size - 1].role is :idle
  }
  claim every i in 0..@queue.size {
    spec (track, spoken) = (@tracks[@queue[i].speaker], @queue[i].spoken)
    if @open.has(@retired + i) {
      history.starts_remark(track, spoken) and spoken.to == track.size
    } else {
      history.is_whole_remark(track, spoken)
    }
  }
  claim every row in @played {
    row.speaker < @tracks.size and history.is_whole_remark(@tracks[row.speaker], row.spoken)
  }
  claim every speaker, track in @tracks {
    every time, piece in track {
      if piece.fate is :kept {
        history.is_in_a_row(@played, speaker, time) or is_queued(@queue, speaker, time)
      }
    }
  }

  // A waiting remark's chain has just what was kept of it.
  claim every i in 0..@queue.size {
    if i > 0 or @playing_since is none {
      @queue[i].chain.chunks == history.kept_sound(@queue[i].pieces(@tracks))
    }
  }

  // The one that's playing has put the rest in the output.
  claim @output.size == @now
  claim if @playing_since is some(since) {
    since < @now
      and @output[since..] + @queue[0].chain.chunks == history.kept_sound(@queue[0].pieces(@tracks))
  }
  claim every i in 0..@queue.size {
    @queue[i].trimmed == history.count_trimmed(@queue[i].pieces(@tracks))
  }
  claim every row in @played { history.is_true(row, @tracks[row.speaker], @output) }
  claim history.is_silent_between(@played, @output[..@playing_since else @now], @silent_byte)

// What's true between ticks. There's a slot for the next chunk of the remark whose turn it is, and
// every chunk so far has met its fate.
pub spec fn Player.is_ready(self) -> Bool {
  @pool.used < @pool.capacity
    and (every track in @tracks { track.size == @now })
    and every i in 0..@queue.size {
      @queue[i].spoken.from < @now and @queue[i].spoken.to <= @heard_until
    }
}

// Whether `after` is `before` with one more piece, which is what was heard.
pub spec fn adds(before: [Piece], after: [Piece], heard: Heard) -> Bool {
  after.last() is some(last) and after == before + [heard.piece(last.fate)]
}

// No remark plays before it was spoken, or before all those that began earlier have finished.
pub spec fn take_turns(remarks: [Played]) -> Bool {
  every i, remark in remarks {
    remark.spoken.from <= remark.played.from <= remark.played.to and every j in 0..i {
      remarks[j].played.to <= remark.played.from and remarks[j].spoken.from <= remark.spoken.from
    }
  }
}

// A gap between two turns is no longer than the silence between the later remark and all those that
// were played before it. So no two gaps stand for the same silence.
pub spec fn keep_silences_once(remarks: [Played]) -> Bool {
  every i in 1..remarks.size {
    spec gap = remarks[i].played.from - remarks[i - 1].played.to
    gap == 0 or every j in 0..i { remarks[j].spoken.to + gap <= remarks[i].spoken.from }
  }
}

pub fn Player.new(speakers: Size, take pool: Pool, pace: Pace, silent_byte: u8) -> Player {
  require pool.capacity > 0, pool.used == 0

  claim result.is_ready() and result.output == [] and result.silent_byte == silent_byte
  claim result.capacity() == pool.capacity
  claim result.tracks.size == speakers and every track in result.tracks { track == [] }

  // Pauses have to be gone by the time that a small pool is full, or they would push speech out.
  fitted = Pace { ..pace, catch_up: min(pace.catch_up, pool.capacity) }
  Player {
    silent_byte,
    pace: fitted,
    pool,
    is_talking: List.filled(speakers, false),
    tracks: proof_only(range_list(0, speakers).map(_ => [])),
  }
}

// The number of chunks that are waiting to be played.
pub fn Player.backlog(self) -> Size { @pool.used }

pub spec fn Player.capacity(self) -> Size { @pool.capacity }

// Hears a chunk from each speaker, and fills `out` with the next chunk of the output.
pub fn Player.tick(edit self, heard: [Heard], edit out: [u8]) {
  require heard.size == @is_talking.size
  proved require @is_ready()

  claim @is_ready() and @output == old @output + [out]
  claim @capacity() == old @capacity()

  // Nobody's chunk is passed over, and what became of earlier ones never changes.
  claim @tracks.size == heard.size
  claim every speaker, each in heard { adds((old @tracks)[speaker], @tracks[speaker], each) }

  // If any was lost, the pool was full until this tick's chunk was played.
  claim every track in @tracks {
    if track[old @now].fate is :lost { @pool.used == @pool.capacity - 1 }
  }

  @end_remarks(heard)
  @begin_remarks(heard)
  @retire_finished()

  // The oldest remark stores first. Playing a chunk leaves a slot for it, so a full pool never
  // breaks into the remark that's playing.
  for position in 0..@open.size {
    invariant if @queue.size > 0 and @queue[0].chain.size == 0 {
      position == 0 and @open.first() == @retired and @pool.used < @pool.capacity
    }

    invariant every i in position..@open.size {
      @tracks[@speaker_of(@open[i])] == (old @tracks)[@speaker_of(@open[i])]
    }

    invariant every speaker, each in heard {
      adds((old @tracks)[speaker], @tracks[speaker], each)
        or any i in position..@open.size { @speaker_of(@open[i]) == speaker }
    }

    invariant every track in @tracks {
      if track.size > @now and track[@now].fate is :lost { @pool.used == @pool.capacity }
    }

    @store(@open[position] - @retired, heard)
  }

  @play(edit out)
  if not @open.is_empty() { @heard_until = @now }
}

// Ends any remarks that are still open. The backlog has to have been played.
pub fn Player.finish(take self) -> Outcome {
  require @backlog() == 0
  proved require @is_ready()

  claim take_turns(result.played) and keep_silences_once(result.played)
  claim result.tracks.size == @tracks.size
  claim every speaker, track in @tracks { adds(track, result.tracks[speaker], nothing) }
  claim result.output == @output and history.is_faithful(result, @silent_byte)

  @end_remarks(List.filled(@is_talking.size, nothing))
  @retire_finished()
  prove @queue.size == 0
  prove every row in @played { history.adds_up(row, @lost) } by {
    history.a_true_row_adds_up(row, @lost, @tracks, @output)
  }

  Outcome { played: @played, lost: @lost, tracks: @tracks, output: @output }
}

spec fn Heard.piece(self, fate: Fate) -> Piece { Piece { role: @role, chunk: @chunk, fate } }

fn Player.end_remarks(edit self, heard: [Heard]) {
  proved require heard.size == @tracks.size, @is_ready()

  claim every speaker, each in heard {
    if each.role is :idle {
      adds((old @tracks)[speaker], @tracks[speaker], each) and not @is_talking[speaker]
    } else {
      @tracks[speaker] == (old @tracks)[speaker]
    }
  }

  @tracks = proof_only(with_idle(@tracks, heard, @is_talking))
  for position in reverse 0..@open.size {
    invariant every i in position..@open.size { heard[@speaker_of(@open[i])].role is not :idle }
    invariant every speaker, each in heard {
      if each.role is :idle and not @is_talking[speaker] {
        adds((old @tracks)[speaker], @tracks[speaker], each)
      } else {
        @tracks[speaker] == (old @tracks)[speaker]
      }
    }

    speaker = @queue[@open[position] - @retired].speaker
    if heard[speaker].role is :idle {
      @open.remove(position)
      @is_talking[speaker] = false
      @tracks = proof_only(
        @tracks.with_item_at(speaker, @tracks[speaker] + [heard[speaker].piece(:ignored)])
      )
    }
  }
}

fn Player.begin_remarks(edit self, heard: [Heard]) {
  proved require heard.size == @tracks.size
  proved require every speaker, each in heard {
    each.role is :idle or @tracks[speaker].size == @now
  }

  claim every speaker, each in heard {
    @is_talking[speaker] == ((old @is_talking)[speaker] or each.role is not :idle)
  }

  beginning = beginners(heard, @is_talking)
  for done, speaker in beginning {
    invariant every i in done..beginning.size { not @is_talking[beginning[i]] }

    @begin_remark(speaker)
  }
}

// Returns the speakers who begin a remark in this tick, in the order that they'll be played.
fn beginners(heard: [Heard], is_talking: [Bool]) -> List<Size> {
  require heard.size == is_talking.size

  claim every speaker in result { speaker < heard.size }
  claim every speaker, each in heard {
    result.has(speaker) == (each.role is not :idle and not is_talking[speaker])
  }

  claim every j in 0..result.size {
    every i in 0..j { goes_first(heard, result[i], result[j]) }
  }

  var beginning = List<Size>()
  for speaker, each in heard {
    invariant every j, later in beginning {
      later < speaker and every i in 0..j { beginning[i] < later }
    }

    if each.role is not :idle and not is_talking[speaker] { beginning.push(speaker) }
  }

  // The start of the tracks cuts lead-ins short, so there the speech decides who began first.
  beginning.sort_by(speaker => heard[speaker].role.until_speech())
  beginning
}

fn Player.begin_remark(edit self, speaker: Size) {
  proved require speaker < @is_talking.size and not @is_talking[speaker]
  proved require @tracks[speaker].size == @now

  claim @is_talking == (old @is_talking).with_item_at(speaker, true)

  // Of those who begin in the same tick, only the first has a silence before them.
  silence_before = if @open.is_empty() { @now - @heard_until } else { 0 }
  @is_talking[speaker] = true
  number = @retired + @queue.size
  @open.push(number)
  @queue.push_back(Remark {
    speaker,
    spoken: Interval { from: @now, to: @now },
    chain: Chain(id: number),
    silence_before,
  })
}

// Removes the remarks at the front of the queue that have ended and have nothing left to play.
fn Player.retire_finished(edit self) {
  claim if @queue.size > 0 { @queue[0].chain.size > 0 or @open.first() == @retired }

  while @queue.first() is some(first) and first.chain.size == 0 and @open.first() != @retired {
    @retire_first()
  }
}

fn Player.retire_first(edit self) {
  proved require @queue.size > 0 and @queue[0].chain.size == 0 and not @open.has(@retired)

  spec before = @queue
  first = @queue.pop_front() else panic("the queue isn't empty")
  prove every i in 1..before.size { @queue[i - 1] == before[i] }
  @retired += 1
  if @playing_since.take() is some(from) {
    played = Interval { from, to: @now }
    @played.push(Played {
      speaker: first.speaker,
      spoken: first.spoken,
      played,
      trimmed: first.trimmed,
    })
  }
}

// Adds this tick's chunk to an open remark, or trims it, or else lists it as lost.
fn Player.store(edit self, index: Size, heard: [Heard]) {
  require index < @queue.size, @queue[index].speaker < heard.size

  spec speaker = (old @queue)[index].speaker
  spec has_room = old @pool.used < old @pool.capacity

  proved require heard[speaker].role is not :idle, @tracks[speaker].size == @now
  proved require @open.has(@retired + index)
  proved require if index == 0 and @queue[0].chain.size == 0 { has_room }

  claim adds((old @tracks)[speaker], @tracks[speaker], heard[speaker])
  claim every other, track in @tracks { other == speaker or track == (old @tracks)[other] }
  claim if @tracks[speaker][@now].fate is :lost { not has_room }
  claim @pool.used >= old @pool.used and @queue.size == old @queue.size
  claim every i in 0..@queue.size {
    @queue[i].speaker == (old @queue)[i].speaker
      and @queue[i].chain.size >= (old @queue)[i].chain.size
  }

  claim if index == 0 { @queue[0].chain.size > 0 }

  // Only a full pool changes the list of losses.
  claim if has_room { @lost == old @lost }

  edit remark = @queue[index]
  remark.spoken.to = @now + 1
  latest = heard[remark.speaker]
  remark.pause_size = if latest.role.is_protected() { 0 } else { remark.pause_size + 1 }

  // A remark that has caught up with its speaker can't get any further ahead.
  has_caught_up = index == 0 and remark.chain.size == 0
  var fate = Fate.kept
  if remark.pause_size > @pace.pause_limit(@pool.used) and not has_caught_up {
    fate = :trimmed
    remark.trimmed += 1
  } else if not @pool.push(edit remark.chain, latest.chunk) {
    fate = :lost
    remark.last_loss = list_loss(edit @lost, remark.last_loss, remark.speaker, @now)
  }

  @tracks = proof_only(@tracks.with_item_at(speaker, @tracks[speaker] + [latest.piece(fate)]))
  prove identical(@queue.items(), (old @queue).items().with_item_at(index, @queue[index]))
  prove every i in 0..@queue.size {
    i == index or @queue[i].pieces(@tracks) == (old @queue)[i].pieces(old @tracks)
  }

  spec earlier = (old @queue)[index].pieces(old @tracks)
  prove @queue[index].pieces(@tracks) == earlier + [latest.piece(fate)]
  proof history.one_more_piece(earlier, latest.piece(fate))
}

// Lists one chunk as lost, as part of the speaker's `last` loss if it follows on from that. Returns
// the index of its entry.
fn list_loss(edit losses: List<Lost>, last: Size?, speaker: Size, now: Size) -> Size {
  proved require if last is some(index) { index < losses.size and losses[index].speaker == speaker }
  proved require every loss in losses { loss.spoken.from < loss.spoken.to }

  claim every who: Size {
    every time: Size {
      history.is_listed(losses, who, time)
        == (history.is_listed(old losses, who, time) or (who == speaker and time == now))
    }
  }

  if last is some(index) and losses[index].spoken.to == now {
    losses[index].spoken.to += 1
    return index
  }

  losses.push(Lost { speaker, spoken: Interval { from: now, to: now + 1 } })
  losses.size - 1
}

// A silence that came before the next remark is a pause too, and is kept up to the same limit.
fn Player.is_next_due(self) -> Bool {
  next = @queue.first() else return false
  previous = @played.last() else return true
  @now - previous.played.to >= min(next.silence_before, @pace.pause_limit(@backlog()))
}

// Plays one chunk, which ends the tick.
fn Player.play(edit self, edit out: [u8]) {
  // A remark never runs dry while it's playing.
  proved require if @queue.size > 0 { @queue[0].chain.size > 0 }

  claim @pool.used < @pool.capacity and @output == old @output + [out]

  if @playing_since is none and @is_next_due() { @playing_since = @now }
  if @playing_since is none {
    out.fill(@silent_byte)
  } else {
    @pool.pop(edit @queue[0].chain, edit out)
  }

  @output = proof_only(@output + [out])
  @now += 1
}

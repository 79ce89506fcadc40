// A track is drawn with a character for each chunk, which is also the chunk's one byte.
table role_of(symbol: u8) -> Role {
  ' '  => :idle
  '-'  => :pause
  '>'  => :tail
  '1'  => :lead_in(1)
  '2'  => :lead_in(2)
  else => :speech
}

fn run(tracks: [Str], capacity: Size = 100, catch_up: Size = 8) -> (Text, Outcome) {
  var player = Player(tracks.size, Pool(capacity, 1), Pace { max_pause: 4, catch_up }, ' ')
  var output = List<u8>(), out = [u8(0)]
  while tracks.any(track => output.size < track.size) or player.backlog() > 0 {
    symbols = tracks.map(track => track.get(output.size) else ' ')
    player.tick(symbols.map(symbol => Heard { role: role_of(symbol), chunk: [symbol] }), edit out)
    output.extend(out)
  }

  (output.utf8_lossy(), player.finish())
}

fn interval(from: Size, to: Size) -> Interval { Interval { from, to } }

test "remarks that don't overlap play when they were spoken" {
  expect run([" abc     de", "    XY"]).0 == " abcXY   de"
}

test "overlapping remarks play whole, in the order they began" {
  (output, outcome) = run([" abc d", "WXYZ"])
  expect output == "WXYZabc d"
  expect outcome.lost == []
  expect outcome.played == [
    Played { speaker: 1, spoken: interval(0, 4), played: interval(0, 4), trimmed: 0 },
    Played { speaker: 0, spoken: interval(1, 4), played: interval(4, 7), trimmed: 0 },
    Played { speaker: 0, spoken: interval(5, 6), played: interval(8, 9), trimmed: 0 },
  ]
}

test "a tie goes to whose speech comes first, and then to the first track" {
  expect run(["21ab", "1XY"]).0 == "1XY21ab"
  expect run(["1ab", "1XY"]).0 == "1ab1XY"
}

test "a full pool loses from the waiting remark, and not from the one that's playing" {
  (output, outcome) = run([" abcdefgh", "UVWXYZ"], capacity: 3)
  expect output == "UVWXYZabfgh"
  expect outcome.lost == [Lost { speaker: 0, spoken: interval(3, 6) }]
}

test "a remark that's lost entirely is listed as lost, and not as played" {
  (output, outcome) = run(["abcdef", " XY Z"], capacity: 1)
  expect output == "abcdef" and outcome.played.size == 1
  expect outcome.lost
    == [Lost { speaker: 1, spoken: interval(1, 3) }, Lost { speaker: 1, spoken: interval(4, 5) }]
}

test "pauses are kept whole while nothing is waiting" {
  expect run(["ab----cd", "          X-Y"], catch_up: each(0, 1, 8)).0 == "ab----cd  X-Y"
}

test "the longer the backlog, the shorter a long pause" {
  expect run(["ab", "WXYZ----W-Z"]).0 == "abWXYZ---W-Z"
  expect run(["abcd", "WXYZ----W-Z"]).0 == "abcdWXYZ--W-Z"
  expect run(["abcd", "WXYZ----W-Z"], catch_up: 2).0 == "abcdWXYZW-Z"
}

test "lead-ins and tails are never trimmed" {
  (output, outcome) = run(["abcdefghij", " X>---21Y>"], catch_up: 1)
  expect output == "abcdefghijX>21Y>" and outcome.played[1].trimmed == 3
}

test "a remark that plays as it's spoken keeps its pauses, and its turn" {
  expect run(["a----b", " WXYZ"], catch_up: 1).0 == "a----bWXYZ"
}

test "the silence between remarks is shortened by the same limit" {
  expect run(["abcd  e", "WXYZ"], catch_up: 100).0 == "abcdWXYZ  e"
  expect run(["abcd  e", "WXYZ"], catch_up: 1).0 == "abcdWXYZe"
}

test "a pause that meets a full pool is trimmed, and isn't listed as lost" {
  (output, outcome) = run(["abcdefg", " X--Y"], capacity: 2)
  expect output == "abcdefgX"
  expect outcome.lost == [Lost { speaker: 1, spoken: interval(4, 5) }]
}

// Returns the roles of a track's chunks, and checks that the chunks come out as they went in.
fn roles(timing: Timing, track: [Bool]) -> List<Role> {
  var detector = Detector(timing), found = List<Role>(), out = [u8(0); 4], pushed = 0
  while found.size < track.size {
    while pushed < track.size and not detector.is_full() {
      detector.push(u32(pushed).le_bytes(), track[pushed])
      pushed += 1
    }

    found.push(detector.pop(edit out))
    expect out.load_le32(0) == found.size - 1
  }

  expect detector.is_empty()
  found
}

table symbol(role: Role) -> Str {
  :speech     => "#"
  :lead_in(_) => "<"
  :tail       => ">"
  :pause      => "-"
  :idle       => "."
}

fn drawn(track: Str) -> Text {
  timing = Timing { lead_in: 2, tail: 1, max_pause: 2 }
  roles(timing, track.bytes.map(c => c == '#')).map(symbol).join("")
}

test "speech gets a lead-in and a tail, as far as the track goes" {
  expect drawn("....##...") == "..<<##>.."
  expect drawn(".#") == "<#"
  expect drawn("...") == "..." and drawn("") == ""
}

test "a pause stays inside its remark, until it's too long" {
  expect drawn("#..#") == "#<<#"
  expect drawn("#.....#") == "#>--<<#"
  expect drawn("#......#") == "#>...<<#"
}

type Few = Int where 0 <= it <= 3
type Silence = Int where 0 <= it <= 12

test "roles match those worked out for each whole silence" (
  lead_in: Few,
  tail: Few,
  max_pause: Few,
  silences: List<Silence>,
) {
  var track = List<Bool>(), expected = List<Role>()
  for index, size in silences {
    follows_speech = index > 0
    precedes_speech = index < silences.size - 1
    is_inside = follows_speech and precedes_speech and size - lead_in - tail <= max_pause
    var run = List.filled(size, if is_inside { Role.pause } else { Role.idle })
    if follows_speech { run[..min(tail, size)].fill(:tail) }
    if precedes_speech {
      for until in 1..=min(lead_in, size) { run[size - until] = :lead_in(until) }
      run.push(:speech)
    }

    track.append(run.map(role => role == :speech))
    expected.append(run)
  }

  expect roles(Timing { lead_in, tail, max_pause }, track) == expected
}

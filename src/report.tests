import ./player { Lost, Played }

fn stretch(from: Size, to: Size) -> Stretch { Stretch { from, to } }

test "remarks and lost stretches are listed in the order they began" {
  outcome = Outcome {
    played: [
      Played { speaker: 1, spoken: stretch(5, 6100), played: stretch(5, 6100), trimmed: 0 },
      Played { speaker: 0, spoken: stretch(5999, 6500), played: stretch(6100, 6594), trimmed: 7 },
    ],
    lost: [Lost { speaker: 0, spoken: stretch(300, 450) }],
  }

  expect listing(outcome, ["ann", "bo"], Format { rate: 8000, encoding: :signed16 }) == """
    speaker  spoken           played            late  trimmed
    bo       0:00.05-1:01.00  0:00.05-1:01.00  0.00s    0.00s
    ann      0:03.00-0:04.50  lost
    ann      0:59.99-1:05.00  1:01.00-1:05.94  1.01s    0.07s

    """
}

test "times don't drift where a chunk is a little over 10 ms" {
  expect times(stretch(0, 360_000), Format { rate: 22_050, encoding: :signed16 })
    == "0:00.00-60:08.16"
}

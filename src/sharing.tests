// Each band is a count and a distance.
fn survey_of(bands: [(Int, Int)]) -> Survey {
  Survey {
    entry_count: 1_000_000,
    jump_count: 0,
    bands: bands.map(((count, farthest)) => Band { count, farthest }),
    worst_lag: none,
  }
}

test "an ordered log gets nothing, and a straggler out of reach doesn't widen a window" {
  shares = share([survey_of([]), survey_of([(50, 300), (1, 1_000_000)])], 10_000)
  expect shares == Shares { windows: [0, 300], side_sort: 9700 }
}

test "a burst in one log comes before a single straggler in another" {
  lone = survey_of([(1, 2000)])
  bursty = survey_of([(1, 2500), (500, 2900)])
  expect share([lone, bursty], 4000).windows == [0, 2900]
}

test "a log that can't have its first choice gets its second" {
  first = survey_of([(9000, 2000)])
  second = survey_of([(1, 500), (1000, 2000)])
  expect share([first, second], 4000).windows == [2000, 500]
}

test "with just enough memory, no log is left a straggler" (logs: List<List<(u8, u16)>>) {
  measured = logs.map(bands => {
    survey_of(bands.sorted_by(band => band.1).map(band => (Int(band.0) + 1, Int(band.1) + 1)))
  })

  needed: List<Size> = measured.map(survey => survey.bands.last()?.farthest else 0)
  expect share(measured, needed.sum() * 4 / 3).windows == needed
}

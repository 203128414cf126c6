fn checked(reported: Tonnes, supported: Tonnes) -> Figure {
  Figure { number: 1, reported, progress: :checked(supported) }
}

test "errors in opposite directions add up" {
  result = tally([checked(500, 440), checked(300, 360)], 100)
  expect (result.overstated, result.understated, result.errors()) == (60, 60, 120)
  expect result.verdict is :out_of_reach
}

test "an exact fit is complete, and a tonne more isn't" {
  figures = [checked(500, 470), Figure { number: 2, reported: 70, progress: each(:open, :claimed) }]
  expect tally(figures, 100).verdict is :complete
  expect tally(figures, 99).verdict is :more_to_check
  expect tally(figures, 30).verdict is :more_to_check
  expect tally(figures, 29).verdict is :out_of_reach
}

test "an audit with no lines isn't complete" { expect tally([], each(0, 100)).verdict is :no_lines }

test "a revision clears as much as it shrinks an error, and one that grew offsets nothing" {
  (gas, cleared) = each((Tonnes(820), 80), (850, 50), (780, 40), (740, 0), (900, 0), (0, 0))
  figures = [
    Figure { ..checked(gas, 820), first_checked: 900 },
    Figure { ..checked(400, 570), first_checked: 500 },
  ]

  expect tally(figures, 100).cleared == cleared
}

test "a spot check keeps the work from being complete, and changes no total" {
  small = Figure { number: 2, reported: each(0, 30), progress: each(:open, :claimed) }
  (supported, verdict) = each((Tonnes(500), Verdict.more_to_check), (399, :out_of_reach))
  expect tally([checked(500, supported), Figure { ..small, has_spot_check: true }], 100)
    == Tally { ..tally([checked(500, supported), small], 100), verdict }
}

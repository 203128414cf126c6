import ./figures { Progress }

fn numbered(lines: [(Tonnes, Progress)]) -> List<Figure> {
  List.filled_by(lines.size, i => Figure {
    number: i + 1,
    reported: lines[i].0,
    progress: lines[i].1,
  })
}

fn listed(lines: [(Tonnes, Progress)], allowance: Tonnes) -> List<Int> {
  work_list(numbered(lines), allowance).to_check.map(line => line.number)
}

test "the largest lines are listed until the rest fit exactly" {
  lines: [(Tonnes, Progress)] = [(40, :open), (500, :open), (60, :open), (300, :open)]
  expect listed(lines, 100) == [2, 4]
  expect listed(lines, 99) == [2, 4, 3]
  expect listed(lines, 900).is_empty()
  expect listed([], 0).is_empty()
}

test "of equal lines, the earlier is listed" {
  expect listed([(50, :open), (50, :open), (50, :open)], 50) == [1, 2]
}

test "an error in either direction lengthens the list" {
  expect listed([(500, :checked(500)), (60, :open), (40, :open)], 100).is_empty()
  expect listed([(500, :checked(each(499, 501))), (60, :open), (40, :open)], 100) == [2]
}

test "a claimed line is counted on, even if it isn't the largest" {
  expect listed([(100, :open), (60, :claimed)], 110).is_empty()
}

test "once errors exceed the allowance, every line is listed but those of 0 t" {
  expect listed([(500, :checked(0)), (0, :open), (1, :open), (9, :open)], 100) == [4, 3]
}

fn with_spot_checks(sizes: [Tonnes], asked: [Int]) -> List<Figure> {
  numbered(sizes.map(size => (size, Progress.open)))
    .map(line => Figure { ..line, has_spot_check: asked.has(line.number) })
}

fn listed_with(sizes: [Tonnes], asked: [Int], allowance: Tonnes) -> List<Int> {
  work_list(with_spot_checks(sizes, asked), allowance).to_check.map(line => line.number)
}

test "a spot check is listed whatever its size, once, and in its usual place" {
  sizes: [Tonnes] = [0, 500, 30, 900, 500]
  expect listed_with(sizes, [1], 100) == [4, 2, 5, 1]
  expect listed_with(sizes, each([2], [4], [5]), 100) == [4, 2, 5]
  expect listed_with(sizes, [1, 3], 9_000) == [3, 1]
}

test "a spot check is counted on, so it can stand in for a larger line" {
  expect listed_with([40, 30], [], 50) == [1]
  expect listed_with([40, 30], [2], 40) == [2]
  expect listed_with([40, 30], [2], 39) == [1, 2]
}

type Small = Int where 0 <= it <= 40

test "claiming a listed line leaves the rest of the list alone" (
  sizes: List<Small>,
  asked: List<Small>,
  allowance: Small,
) {
  lines = with_spot_checks(sizes.map(size => Tonnes(size)), asked.map(number => Int(number)))
  before = work_list(lines, allowance).to_check
  for chosen in before {
    var after = copy lines
    after[chosen.number - 1].progress = :claimed
    expect work_list(after, allowance).to_check == before.filter(line => line != chosen)
  }
}

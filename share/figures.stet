// The amounts that an audit is about.

// The limit is several times what any company emits, and keeps every total far from overflowing.
pub type Tonnes = Int
  where 0 <= it <= 10_000_000_000, "Enter whole tonnes, from 0 to 10,000,000,000."

pub type Progress = open | claimed | checked(supported: Tonnes)

// One line of the company's report, with just what the arithmetic needs.
pub data Figure {
  number: Int,
  reported: Tonnes,
  progress: Progress = :open,
  first_checked: Tonnes? = none,  // What was reported when its first result came in.
  has_spot_check: Bool = false,   // Whether a lead wants it checked, whatever its size.
} where if progress is :checked(_) { not has_spot_check } else { first_checked is none }

// A claimed line is unchecked until its result is in.
fn Figure.unchecked(self) -> Tonnes {
  if @progress is :checked(_) { 0 } else { @reported }
}

fn Figure.overstated(self) -> Tonnes {
  if @progress is :checked(supported) { max(0, @reported - supported) } else { 0 }
}

fn Figure.understated(self) -> Tonnes {
  if @progress is :checked(supported) { max(0, supported - @reported) } else { 0 }
}

fn Figure.cleared(self) -> Tonnes {
  (:checked(supported), some(first)) = (@progress, @first_checked) else return 0
  max(0, (first - supported).abs() - @overstated() - @understated())
}

// `:out_of_reach` means that no amount of checking can complete the work.
pub type Verdict = no_lines | more_to_check | complete | out_of_reach

// Where an audit stands. All of its numbers are tonnes.
pub data Tally {
  allowance: Tonnes,
  reported: Int,
  unchecked: Int,
  overstated: Int,
  understated: Int,
  cleared: Int,  // The errors that revised reports have cleared, which use no allowance.
  verdict: Verdict,
}

pub fn Tally.errors(self) -> Int { @overstated + @understated }

// This is what has to fit the allowance.
pub fn Tally.in_doubt(self) -> Int { @errors() + @unchecked }

pub fn tally(figures: [Figure], allowance: Tonnes) -> Tally {
  claim result.allowance == allowance
  claim result.overstated + result.understated == total_error(figures)
  claim result.unchecked == total_unchecked(figures)
  claim result.cleared == figures.sum(error_cleared)
  claim (result.verdict is :complete)
    == (figures.size > 0
      and total_error(figures) + total_unchecked(figures) <= allowance
      and every figure in figures { not figure.has_spot_check })
  claim (result.verdict is :out_of_reach) == (total_error(figures) > allowance)

  // However the other lines turned out, they can't hide one that's too large to pass by itself.
  claim if result.verdict is :complete {
    every figure in figures {
      match figure.progress {
        :checked(supported) => -allowance <= figure.reported - supported <= allowance
        else => figure.reported <= allowance
      }
    }
  }

  unchecked = figures.sum(figure => figure.unchecked())
  overstated = figures.sum(figure => figure.overstated())
  understated = figures.sum(figure => figure.understated())
  verdict: Verdict = if figures.is_empty() {
    :no_lines
  } else if overstated + understated > allowance {
    :out_of_reach
  } else if overstated + understated + unchecked > allowance
      or figures.any(figure => figure.has_spot_check) {
    :more_to_check
  } else {
    :complete
  }

  reported = figures.sum(figure => figure.reported)
  cleared = figures.sum(figure => figure.cleared())
  Tally { allowance, reported, unchecked, overstated, understated, cleared, verdict }
}

// ## The brief's own terms, for claims

pub spec fn total_error(figures: [Figure]) -> Int { figures.sum(error_size) }

spec fn error_size(figure: Figure) -> Int {
  if figure.progress is :checked(supported) { (figure.reported - supported).abs() } else { 0 }
}

// How much smaller its error is than it would be against the figure first checked.
spec fn error_cleared(figure: Figure) -> Int {
  as_first = Figure { ..figure, reported: figure.first_checked else figure.reported }
  max(0, error_size(as_first) - error_size(figure))
}

spec fn total_unchecked(figures: [Figure]) -> Int {
  figures.filter(figure => figure.progress is :open | :claimed).sum(figure => figure.reported)
}

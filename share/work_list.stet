// Which lines still have to be checked. The server hands lines out by this, and the page uses it to
// show what another allowance would mean.
import ./figures { Figure, Tonnes, tally, total_error }

// The lines that nobody has claimed or checked, in two parts. Each has its largest line first.
pub data WorkList { to_check: List<Figure>, left_out: List<Figure> }

// This counts on the spot checks and the claimed lines being checked, and on no more errors turning
// up. Of two equal lines, the one with the lower number is listed first.
pub fn work_list(lines: [Figure], allowance: Tonnes) -> WorkList {
  spec unclaimed = lines.filter(line => line.progress is :open)
  spec may_remain = max(0, allowance - total_error(lines))
  claim is_permutation(result.to_check + result.left_out, unclaimed)
  claim is_in_order(result.to_check) and is_in_order(result.left_out)
  claim every line in result.to_check {
    lines.has(line)
      and is_needed(lines, allowance, line)
      and (line.has_spot_check
        or (line.reported > 0 and every other in result.left_out { not comes_before(other, line) }))
  }

  claim every line in lines {
    if is_needed(lines, allowance, line) { result.to_check.has(line) }
  }

  // The list is long enough, and no shorter choice of lines that has the spot checks is.
  claim total(result.left_out) <= may_remain
  claim every line in result.left_out { not line.has_spot_check }
  claim every picked: Set<Int> {
    if total_except(unclaimed, picked) <= may_remain and has_spot_checks(unclaimed, picked) {
      count_picked(unclaimed, picked) >= result.to_check.size
    }
  }

  var queue = lines.filter(line => line.progress is :open and not line.has_spot_check)
  queue.sort_by(line => (-line.reported, line.number))
  count = count_to_check(queue, max(0, allowance - tally(lines, allowance).errors()))
  prove every picked: Set<Int> {
    count_picked(queue, picked) >= count or total_except(queue, picked) > may_remain
  } by {
    if count_picked(queue, picked) < count { largest_leave_least(queue, picked, count - 1) }
  }

  prove every i in 0..count { total_from(queue, queue[i]) > may_remain } by {
    from_listed(queue, count - 1, queue[i])
  }

  prove every line in queue {
    queue[..count].has(line) or total_from(queue, line) <= may_remain
  } by {
    if not queue[..count].has(line) { from_left_out(queue, count, line) }
  }

  var to_check = lines.filter(line => line.progress is :open and line.has_spot_check)
  prove every picked: Set<Int> {
    not has_spot_checks(unclaimed, picked)
      or (count_picked(unclaimed, picked) == count_picked(queue, picked) + to_check.size
        and total_except(unclaimed, picked) == total_except(queue, picked))
  } by {
    if has_spot_checks(unclaimed, picked) { spot_checks_stand_apart(lines, picked) }
  }

  prove every line in lines {
    if is_needed(lines, allowance, line) { to_check.has(line) or queue[..count].has(line) }
  }

  to_check.extend(queue[..count])
  to_check.sort_by(line => (-line.reported, line.number))
  WorkList { to_check, left_out: queue[count..] }
}

pub fn is_listed(lines: [Figure], allowance: Tonnes, number: Int) -> Bool {
  claim result == any line in lines { line.number == number and is_needed(lines, allowance, line) }

  work_list(lines, allowance).to_check.any(line => line.number == number)
}

// How long the list would be if the company corrected every error.
pub fn count_if_corrected(lines: [Figure], allowance: Tonnes) -> Int {
  // A checked line with no error makes no difference to the list.
  work_list(lines.filter(line => line.progress is not :checked(_)), allowance).to_check.size
}

// Leaves out lines from the small end for as long as they fit in `room`, and counts the rest.
fn count_to_check(queue: [Figure], room: Int) -> Size {
  require room >= 0
  claim result <= queue.size and total(queue[result..]) <= room
  claim result == 0 or total(queue[result - 1..]) > room

  var count = queue.size, left_out = 0
  while count > 0 and queue[count - 1].reported <= room - left_out {
    count -= 1
    left_out += queue[count].reported
  }

  count
}

// ## For the claims

// What it is to be on the list, with no list in it. A free line is needed if it has a spot check.
// Any other is needed if it and the others that come after it wouldn't fit in what the errors have
// left of the allowance.
pub spec fn is_needed(lines: [Figure], allowance: Tonnes, line: Figure) -> Bool {
  others = lines.filter(other => other.progress is :open and not other.has_spot_check)
  line.progress is :open
    and (line.has_spot_check or total_from(others, line) > max(0, allowance - total_error(lines)))
}

spec fn comes_before(a: Figure, b: Figure) -> Bool {
  a.reported > b.reported or (a.reported == b.reported and a.number < b.number)
}

spec fn is_in_order(lines: [Figure]) -> Bool {
  every j in 0..lines.size {
    every i in 0..j { not comes_before(lines[j], lines[i]) }
  }
}

spec fn total_from(lines: [Figure], first: Figure) -> Int {
  lines.sum(line => if comes_before(line, first) { 0 } else { line.reported })
}

spec fn total(lines: [Figure]) -> Int { lines.sum(line => line.reported) }

spec fn total_except(lines: [Figure], picked: Set<Int>) -> Int {
  lines.sum(line => if picked.has(line.number) { 0 } else { line.reported })
}

spec fn count_picked(lines: [Figure], picked: Set<Int>) -> Int {
  lines.count(line => picked.has(line.number))
}

spec fn has_spot_checks(lines: [Figure], picked: Set<Int>) -> Bool {
  every line in lines { not line.has_spot_check or picked.has(line.number) }
}

spec fn is_largest_first(lines: [Figure]) -> Bool {
  every i in 1..lines.size { lines[i - 1].reported >= lines[i].reported }
}

// Checking any `count` lines leaves at least as much unchecked as checking the largest does.
proof fn largest_leave_least(queue: [Figure], picked: Set<Int>, count: Int) {
  require is_largest_first(queue), count_picked(queue, picked) <= count <= queue.size
  claim total_except(queue, picked) >= total(queue[count..])

  if count == queue.size { return }
  if picked.has(queue[0].number) {
    largest_leave_least(queue[1..], picked, count - 1)
  } else {
    largest_leave_least(queue[1..], picked, count)
  }
}

proof fn from_listed(queue: [Figure], at: Int, first: Figure) {
  require 0 <= at <= queue.size, every line in queue[at..] { not comes_before(line, first) }
  claim total_from(queue, first) >= total(queue[at..])

  if queue.size > 0 { from_listed(queue[1..], max(0, at - 1), first) }
}

proof fn from_left_out(queue: [Figure], at: Int, first: Figure) {
  require 0 <= at <= queue.size, every line in queue[..at] { comes_before(line, first) }
  claim total_from(queue, first) <= total(queue[at..])

  if queue.size > 0 { from_left_out(queue[1..], max(0, at - 1), first) }
}

// A choice that has the spot checks is those, and a choice among the other free lines.
proof fn spot_checks_stand_apart(lines: [Figure], picked: Set<Int>) {
  spec unclaimed = lines.filter(line => line.progress is :open)
  spec asked = lines.filter(line => line.progress is :open and line.has_spot_check)
  spec others = lines.filter(line => line.progress is :open and not line.has_spot_check)

  require every line in lines {
    line.progress is not :open or not line.has_spot_check or picked.has(line.number)
  }

  claim count_picked(unclaimed, picked) == count_picked(others, picked) + asked.size
  claim total_except(unclaimed, picked) == total_except(others, picked)

  if lines.size > 0 { spot_checks_stand_apart(lines[1..], picked) }
}

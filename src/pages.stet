// Page ranges, and how they're joined.
import json { Json }
import ./limits { last_page }

pub type Page = Int where 1 <= it <= last_page

// Both ends are included, so a single page is a range whose ends are equal.
pub data Range is Json { first: Page, last: Page } where first <= last, "ends before it begins"

pub fn Range.size(self) -> Int { @last - @first + 1 }
pub fn Range.has(self, page: Int) -> Bool { @first <= page <= @last }
pub fn Range.overlaps(self, other: Range) -> Bool { @first <= other.last and other.first <= @last }

// The ranges may touch, and be in any order.
pub spec fn share_no_page(ranges: [Range]) -> Bool {
  every j in 0..ranges.size {
    every i in 0..j {
      ranges[i].last < ranges[j].first or ranges[j].last < ranges[i].first
    }
  }
}

pub fn are_disjoint(ranges: [Range]) -> Bool {
  claim result == share_no_page(ranges)

  for at, range in ranges {
    if ranges[..at].any(earlier => earlier.overlaps(range)) { return false }
  }

  true
}

pub spec fn covers(ranges: [Range], page: Int) -> Bool {
  any range in ranges { range.first <= page <= range.last }
}

// The ranges are in order, with at least one page between each and the next.
pub spec fn are_apart(ranges: [Range]) -> Bool {
  every i in 1..ranges.size { ranges[i - 1].last + 1 < ranges[i].first }
}

// Sorts the ranges, and joins those that overlap or touch, as 3-5 and 6-9 do.
pub fn join(ranges: [Range]) -> List<Range> {
  claim every page: Int { covers(result, page) == covers(ranges, page) }
  claim are_apart(result)
  claim result.is_empty() == ranges.is_empty()

  sorted = ranges.sorted_by(range => range.first)
  var joined = List<Range>()
  for at, range in sorted {
    invariant every page: Int { covers(joined, page) == covers(sorted[..at], page) }
    invariant at == 0 or joined[joined.size - 1].first <= sorted[at - 1].first

    if joined.last() is some(previous) and range.first <= previous.last + 1 {
      joined[joined.size - 1] = Range {
        first: previous.first,
        last: max(previous.last, range.last),
      }
    } else {
      joined.push(range)
    }
  }

  joined
}

// Returns the one of these joined ranges that takes in `piece`.
pub fn around(ranges: [Range], piece: Range) -> Range {
  proved require are_apart(ranges)
  proved require every page in piece.first..=piece.last { covers(ranges, page) }
  claim ranges.has(result) and result.first <= piece.first and piece.last <= result.last
  claim not covers(ranges, result.first - 1) and not covers(ranges, result.last + 1)

  prove every j in 0..ranges.size {
    every i in 0..j { ranges[i].last + 1 < ranges[j].first }
  }

  found = ranges[ranges.partition_point(range => range.last < piece.first)]
  found
}

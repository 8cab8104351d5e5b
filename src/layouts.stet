// How the editor says that a book's pages run, and where that puts each chapter and term.
import json { Json }
import ./limits { last_page, max_cuts_and_additions }
import ./pages { Page, Range }
import ./terms { Term }

part proofs/layouts

// A layout as it's sent and stored.
pub data Layout { start_on_odd: Bool = false, chapters: List<Plan> }
pub Layout is Json { is_saved = true }

// One chapter of a layout. `marked` is its pages on its author's proof, and `cut` and `added` use
// those numbers.
pub data Plan {
  number: Int,
  marked: Range,
  pages_before: Int where 0 <= it <= last_page = 0,
  cut: List<Range> where it.size <= max_cuts_and_additions = [],
  added: List<Addition> where it.size <= max_cuts_and_additions = [],
}
  where cut.all(range => marked.has(range.first) and marked.has(range.last)),
    "can only cut marked pages",
    added.all(addition => marked.has(addition.after)), "can only add pages after a marked one",
    pages.are_disjoint(cut), "can't have cuts that overlap",
    are_distinct(added.map(addition => addition.after)), "can't add pages twice after one page",
    cut.sum(range => range.size()) < marked.size(), "can't have all of its marked pages cut"

pub data Addition { after: Page, count: Int where 1 <= it <= last_page }

fn are_distinct(numbers: [Int]) -> Bool { Set.of(numbers).size == numbers.size }

// What can be wrong with a layout whose chapters are each sound.
pub type Flaw = repeated_chapter | too_many_cuts_and_additions | too_long

pub fn Layout.flaw(self) -> Flaw? {
  // The limit is written out, so that a slip in `last_page` can't change the claim too.
  claim if result is none | some(:too_long) {
    (result is none) == (end_of(@chapters, @start_on_odd) <= 1_000_000)
  }

  if not are_distinct(@chapters.map(plan => plan.number)) { return :repeated_chapter }
  if @chapters.sum(plan => plan.cut.size + plan.added.size) > max_cuts_and_additions {
    return :too_many_cuts_and_additions
  }

  var end = 0
  for at, plan in @chapters {
    invariant end == end_of(@chapters[..at], @start_on_odd)

    end = plan.start_after(end, @start_on_odd) + plan.size() - 1
  }

  if end > last_page { :too_long } else { none }
}

// The chapter's first page, if the one before it ends on page `end`.
fn Plan.start_after(self, end: Int, start_on_odd: Bool) -> Int {
  start = end + @pages_before + 1
  if start_on_odd and start % 2 == 0 { start + 1 } else { start }
}

// How many pages the chapter has in the book.
fn Plan.size(self) -> Int { @pages_ahead_of(@marked.last + 1) }

// How many of those come before this page of the proof, which mustn't be one that's cut.
fn Plan.pages_ahead_of(self, page: Int) -> Int {
  proved require @keeps(page) or page == @marked.last + 1
  claim result == @counted_to(page)

  proof counting_is_summing(self, page)
  cut = @cut.sum(range => if range.last < page { range.size() } else { 0 })
  added = @added.sum(addition => if addition.after < page { addition.count } else { 0 })
  page - @marked.first - cut + added
}

// A chapter, and the pages that it has in the book. `gaps` is its cuts, joined where they touch.
type Placed { plan: Plan, pages: Range, gaps: List<Range> }
  claim @pages.last - @pages.first + 1 == @plan.counted_to(@plan.marked.last + 1)
  claim pages.are_apart(@gaps)
  claim every page: Int { pages.covers(@gaps, page) == pages.covers(@plan.cut, page) }

// The first and the last of these marked pages that remain, if any do.
fn Placed.remaining(self, range: Range) -> Range? {
  claim if result is some(kept) {
    range.first <= kept.first
      and kept.last <= range.last
      and @plan.keeps(kept.first)
      and @plan.keeps(kept.last)
  }

  claim every page in range.first..=range.last {
    if @plan.keeps(page) { result is some(kept) and kept.first <= page <= kept.last }
  }

  prove every j in 0..@gaps.size {
    every i in 0..j { @gaps[i].last + 1 < @gaps[j].first }
  }

  var first: Int = max(range.first, @plan.marked.first)
  var last: Int = min(range.last, @plan.marked.last)
  if @gaps.first_where(gap => gap.has(first)) is some(gap) { first = gap.last + 1 }
  if @gaps.first_where(gap => gap.has(last)) is some(gap) { last = gap.first - 1 }
  if first <= last { Range { first, last } } else { none }
}

fn Placed.new_number(self, page: Page) -> Page {
  proved require @plan.keeps(page)

  @pages.first + @plan.pages_ahead_of(page)
}

fn Placed.renumber(self, edit term: Term, marked: Range) {
  claim @renumbers(old term, marked, term)

  kept = @remaining(marked) else {
    term.withdrawal = :no_pages_left
    return
  }

  // Pages keep their order, so the new range is inside the chapter, and has all that remain.
  proof pages_keep_their_order(@plan, @plan.marked.first, kept.first)
  proof pages_keep_their_order(@plan, kept.last, @plan.marked.last + 1)
  prove every page in kept.first..=kept.last {
    @number_of(kept.first) <= @number_of(page) <= @number_of(kept.last)
  } by {
    pages_keep_their_order(@plan, kept.first, page)
    pages_keep_their_order(@plan, page, kept.last)
  }

  prove every gap in @gaps {
    if gap.overlaps(marked) { not @plan.keeps(max(gap.first, marked.first)) }
  }

  term.pages = Range { first: @new_number(kept.first), last: @new_number(kept.last) }
  term.was_cut = kept != marked or @gaps.any(gap => gap.overlaps(marked))
}

// Where a layout puts the chapters that haven't been dropped.
pub type Pagination { placed: List<Placed> }
  claim every j in 0..@placed.size {
    every i in 0..j { @placed[i].pages.last < @placed[j].pages.first }
  }

// The layout mustn't have a flaw. Drops only move pages, so they can be left out to learn which
// terms have any left.
pub fn Pagination.new(layout: Layout, dropped: Set<Int> = Set()) -> Pagination {
  claim result.is_made_from(layout, dropped)
  claim (result.placed.last()?.pages.last else 0)
    == end_of(layout.chapters.filter(plan => not dropped.has(plan.number)), layout.start_on_odd)

  plans = layout.chapters.filter(plan => not dropped.has(plan.number))
  var placed = List<Placed>(), end = 0
  for at, plan in plans {
    invariant are_placed(placed, plans[..at], layout.start_on_odd)
    invariant end == if at == 0 { 0 } else { placed[at - 1].pages.last }
    invariant end == end_of(plans[..at], layout.start_on_odd)
    invariant every earlier in placed { earlier.pages.last <= end }

    start = plan.start_after(end, layout.start_on_odd)
    end = start + plan.size() - 1
    placed.push(Placed {
      plan,
      pages: Range { first: start, last: end },
      gaps: pages.join(plan.cut),
    })
  }

  Pagination { placed }
}

// Returns none for a chapter that's dropped, or isn't in the layout.
pub fn Pagination.pages_of(self, chapter: Int) -> Range? { @find(chapter)?.pages }

fn Pagination.find(self, chapter: Int) -> read Placed? {
  @placed.first_where(placed => placed.plan.number == chapter)
}

// Whether the term would be in the index, but has no pages left.
pub fn Pagination.leaves_out(self, term: Term) -> Bool {
  term.is_live()
    and term.mark.pages is some(marked)
    and @find(term.chapter) is some(placed)
    and placed.remaining(marked) is none
}

// Returns the terms as the index takes them: on their new pages, or withdrawn if they have none.
pub fn Pagination.laid_out(self, take terms: List<Term>) -> List<Term> {
  claim @lays_out(old terms, result)

  for edit term in terms {
    if term.is_live() and term.mark.pages is some(marked) and @find(term.chapter) is some(placed) {
      placed.renumber(edit term, marked)
    }
  }

  terms
}

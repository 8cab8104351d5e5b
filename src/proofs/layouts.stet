// What a layout has to do, said a page at a time, and why the sums in layouts.stet do that.
part of layouts

import ../headings { spells }
import ../index { Entry }

// This page of the author's proof is in the book.
spec fn Plan.keeps(self, page: Int) -> Bool {
  @marked.first <= page <= @marked.last and not pages.covers(@cut, page)
}

// Counts the chapter's pages in the book, up to this page of the proof and not including it.
spec fn Plan.counted_to(self, page: Int) -> Int {
  claim result >= 0

  if page <= @marked.first { return 0 }
  @counted_to(page - 1) + (if @keeps(page - 1) { 1 } else { 0 }) + added_after(@added, page - 1)
}

spec fn added_after(added: [Addition], page: Int) -> Int {
  added.sum(addition => if addition.after == page { addition.count } else { 0 })
}

// The chapter has just these pages, if the one before it ends on page `end`.
spec fn runs_on(plan: Plan, range: Range, end: Int, start_on_odd: Bool) -> Bool {
  skipped = range.first - end - 1
  (if start_on_odd {
    range.first % 2 == 1 and plan.pages_before <= skipped <= plan.pages_before + 1
  } else {
    skipped == plan.pages_before
  }) and range.last - range.first + 1 == plan.counted_to(plan.marked.last + 1)
}

spec fn are_placed(placed: [Placed], plans: [Plan], start_on_odd: Bool) -> Bool {
  placed.size == plans.size and every i in 0..plans.size {
    placed[i].plan == plans[i]
      and runs_on(
        plans[i],
        placed[i].pages,
        if i == 0 { 0 } else { placed[i - 1].pages.last },
        start_on_odd,
      )
  }
}

// It has the layout's chapters that aren't dropped, in order, and each follows the one before.
pub spec fn Pagination.is_made_from(self, layout: Layout, dropped: Set<Int>) -> Bool {
  are_placed(
    @placed,
    layout.chapters.filter(plan => not dropped.has(plan.number)),
    layout.start_on_odd,
  )
}

// The last page that these chapters take.
spec fn end_of(plans: [Plan], start_on_odd: Bool) -> Int {
  claim result >= 0

  plan = plans.last() else return 0
  ahead = end_of(plans[..plans.size - 1], start_on_odd) + plan.pages_before
  ahead + (if start_on_odd { ahead % 2 } else { 0 }) + plan.counted_to(plan.marked.last + 1)
}

// No drop makes a book longer, so a layout that fits with none dropped always fits.
pub proof fn dropping_never_lengthens(plans: [Plan], start_on_odd: Bool, dropped: Set<Int>) {
  claim end_of(plans.filter(plan => not dropped.has(plan.number)), start_on_odd)
    <= end_of(plans, start_on_odd)

  if not plans.is_empty() {
    dropping_never_lengthens(plans[..plans.size - 1], start_on_odd, dropped)
  }
}

spec fn cut_below(cut: [Range], page: Int) -> Int {
  cut.sum(range => max(0, min(page, range.last + 1) - range.first))
}

spec fn added_below(added: [Addition], page: Int) -> Int {
  added.sum(addition => if addition.after < page { addition.count } else { 0 })
}

proof fn cuts_add_up(cut: [Range], page: Int) {
  require pages.share_no_page(cut)
  claim cut_below(cut, page + 1)
    == cut_below(cut, page) + if pages.covers(cut, page) { 1 } else { 0 }

  if not cut.is_empty() { cuts_add_up(cut[..cut.size - 1], page) }
}

proof fn counting_is_summing(plan: Plan, page: Int) {
  require plan.marked.first <= page <= plan.marked.last + 1
  claim plan.counted_to(page)
    == page - plan.marked.first - cut_below(plan.cut, page) + added_below(plan.added, page)

  if page > plan.marked.first {
    counting_is_summing(plan, page - 1)
    cuts_add_up(plan.cut, page - 1)
  }
}

// What must never happen to a reader: two chapters have the same page.
pub proof fn chapters_share_no_page(pagination: Pagination, one: Int, other: Int) {
  require one != other
  claim if pagination.pages_of(one) is some(a) and pagination.pages_of(other) is some(b) {
    a.last < b.first or b.last < a.first
  }
}

// The number in the book of a page that's kept.
spec fn Placed.number_of(self, page: Int) -> Int { @pages.first + @plan.counted_to(page) }

// What a chapter's layout has to do to a term that's marked on these pages.
spec fn Placed.renumbers(self, before: Term, marked: Range, after: Term) -> Bool {
  if not any page in marked.first..=marked.last { @plan.keeps(page) } {
    return after == Term { ..before, withdrawal: :no_pages_left }
  }

  after.pages is some(now)
    and after == Term { ..before, pages: now, was_cut: after.was_cut }
    and @spans(marked, now)
    and after.was_cut == any page in marked.first..=marked.last { not @plan.keeps(page) }
}

// `now` runs from the first of the marked pages that remain to the last, inside the chapter.
spec fn Placed.spans(self, marked: Range, now: Range) -> Bool {
  (every page in marked.first..=marked.last {
    if @plan.keeps(page) { now.first <= @number_of(page) <= now.last }
  })
    and (any page in marked.first..=marked.last {
      @plan.keeps(page) and @number_of(page) == now.first
    })
    and (any page in marked.first..=marked.last {
      @plan.keeps(page) and @number_of(page) == now.last
    })
    and @pages.first <= now.first
    and now.last <= @pages.last
}

spec fn Pagination.lays_out_term(self, before: Term, after: Term) -> Bool {
  if before.withdrawal is none
      and before.mark.pages is some(marked)
      and @placed.find_where(placed => placed.plan.number == before.chapter) is some(at) {
    @placed[at].renumbers(before, marked, after)
  } else {
    after == before
  }
}

pub spec fn Pagination.lays_out(self, before: [Term], after: [Term]) -> Bool {
  after.size == before.size and every i in 0..before.size { @lays_out_term(before[i], after[i]) }
}

proof fn pages_keep_their_order(plan: Plan, earlier: Int, later: Int) {
  require earlier <= later
  decreases later - earlier
  claim plan.counted_to(earlier) <= plan.counted_to(later)
  claim if earlier < later and plan.keeps(earlier) {
    plan.counted_to(earlier) < plan.counted_to(later)
  }

  if earlier < later { pages_keep_their_order(plan, earlier, later - 1) }
}

// What must never happen to a reader: a term sends them outside its chapter.
pub proof fn terms_stay_in_their_chapter(
  pagination: Pagination,
  saved: [Term],
  terms: [Term],
  at: Size,
) {
  require pagination.lays_out(saved, terms), at < terms.size
  claim if terms[at].is_live()
      and terms[at].pages is some(range)
      and pagination.pages_of(terms[at].chapter) is some(own) {
    own.first <= range.first and range.last <= own.last
  }
}

// What must never happen to an author: a page that they marked is still in the book, but its new
// number isn't under their term's heading, or is no longer main.
pub proof fn no_remaining_page_is_lost(
  pagination: Pagination,
  saved: [Term],
  terms: [Term],
  entries: [Entry],
  at: Size,
  page: Int,
) {
  require pagination.lays_out(saved, terms), index.is_index_of(entries, terms), at < saved.size
  claim if saved[at].is_live()
      and saved[at].mark.pages is some(marked)
      and marked.has(page)
      and pagination.find(saved[at].chapter) is some(placed)
      and placed.plan.keeps(page) {
    any entry in entries {
      spells(entry.heading, saved[at].heading.key)
        and pages.covers(entry.pages, placed.number_of(page))
        and (pages.covers(entry.main_pages, placed.number_of(page)) or not saved[at].mark.is_main)
    }
  }
}

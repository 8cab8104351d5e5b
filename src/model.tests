// A slow, plain model of a book's index, reports and refusals, written from the rules. It calls
// none of the code that it checks. A heading is a text such as "a/b", and pages are kept one by
// one.
import ./edits { Edit }
import ./layouts { Layout }
import ./notation

// There are few of each thing, so that generated terms and edits often meet.
pub table Stem | plain: Str | look_alike: Str {
  a            | "a'"       | "a\u{2019}"
  b            | "b-"       | "b\u{2013}"
  c            | "c"        | "\u{ad}c"
}

pub data Word { stem: Stem, is_capital: Bool, is_look_alike: Bool }
pub type Place = top(Word) | sub(Word, Word)
pub type SmallPage = Int where 1 <= it <= 7
pub type Chapter = Int where 1 <= it <= 2

// `deep` has four levels, as its heading or its target, so that two edits can make it too deep.
pub type Written =
  | pages(Place, SmallPage, SmallPage, Bool)
  | see(Place, Place)
  | also(Place, Place)
  | deep(Word, is_target: Bool)

pub type Action = merge(Place, Place) | move(Place, Word?) | remove(Place) | drop(Chapter)
pub type Actions = List<Action> where it.size <= 5
pub type Draft = List<Written> where it.size <= 12

// What becomes of one marked page. A `cut_on` page is in the same cut as the page before, if any.
pub type Trim = kept | cut | cut_on
pub type Few = Int where 0 <= it <= 2
pub data Leaf { trim: Trim, added: Few }
pub type Leaves = List<Leaf> where it.size <= 3
pub type EarlyPage = Int where 1 <= it <= 3

// A chapter's marked pages run from `first`: those `ahead`, one that's kept, and those `behind`.
pub data Galley { first: EarlyPage, ahead: Leaves, added: Few, behind: Leaves, pages_before: Few }

fn Galley.leaves(self) -> List<Leaf> { @ahead + [Leaf { trim: :kept, added: @added }] + @behind }

// A layout of chapters 1 and 2. `is_backward` reverses its chapters, its cuts and its additions.
pub data Design {
  one: Galley? = none,
  two: Galley? = none,
  start_on_odd: Bool = false,
  is_backward: Bool = false,
}

fn Design.galleys(self) -> List<(Int, Galley)> {
  var galleys = List<(Int, Galley)>()
  if @one is some(galley) { galleys.push((1, galley)) }
  if @two is some(galley) { galleys.push((2, galley)) }
  if @is_backward { galleys.reversed() } else { galleys }
}

fn Galley.clauses(self) -> List<Text> {
  var clauses: List<Text> = ["skip {@pages_before}"], cut_from: Int? = none
  for at, leaf in @leaves() {
    page = @first + at
    if leaf.added > 0 { clauses.push("add {page}+{leaf.added}") }
    if leaf.trim == :kept { continue }

    if cut_from is none { cut_from = page }
    if @leaves().get(at + 1)?.trim != :cut_on {
      clauses.push("cut {cut_from.take() else page}-{page}")
    }
  }

  clauses
}

pub fn Design.as_layout(self) -> Layout {
  lines = @galleys().map(((chapter, galley)) => {
    clauses = if @is_backward { galley.clauses().reversed() } else { galley.clauses() }
    "{chapter} {galley.first}-{galley.first + galley.leaves().size - 1} {clauses.join(" ")}"
  })

  notation.layout(lines, @start_on_odd)
}

fn Word.text(self) -> Text {
  name = if @is_look_alike { @stem.look_alike } else { @stem.plain }
  if @is_capital { name.upper_ascii() } else { name }
}

fn Word.deep_text(self) -> Text { "{@text()}/a'/b-/c" }

// The one spelling that all the ways to write a heading share.
pub fn plain(heading: Str) -> Text {
  var text = heading.lower_ascii()
  for stem in Stem.all { text = text.replace(stem.look_alike, stem.plain) }
  text
}

fn Place.text(self) -> Text {
  match self {
    :top(word) => word.text()
    :sub(word, beneath) => "{word.text()}/{beneath.text()}"
  }
}

pub fn Written.line(self) -> Text {
  match self {
    :pages(at, one, other, is_main) =>
      "{at.text()} {min(one, other)}-{max(one, other)}{if is_main { "*" } else { "" }}"
    :see(at, target) => "{at.text()} see {target.text()}"
    :also(at, target) => "{at.text()} also {target.text()}"
    :deep(word, is_target) => if is_target {
      "c see {word.deep_text()}"
    } else {
      "{word.deep_text()} 7"
    }
  }
}

pub fn Action.as_edit(self) -> Edit {
  match self {
    :merge(from, into) => notation.merge(from.text(), into.text())
    :move(from, under) => notation.move(from.text(), under?.text() else "")
    :remove(at) => notation.remove(at.text())
    :drop(chapter) => notation.drop_chapter(chapter)
  }
}

// Where a merge or a move takes its heading from, and to, as the editor typed them.
pub fn Action.route(self) -> (Text, Text)? {
  match self {
    :merge(from, into) => (from.text(), into.text())
    :move(from, under) => {
      name = match from {
        :top(word) | :sub(_, word) => word.text()
      }

      (from.text(), if under is some(parent) { "{parent.text()}/{name}" } else { name })
    }
    :remove(_) | :drop(_) => none
  }
}

// `edit_number` says which edit gave a note this name. It's 0 for an author's name.
data Label { name: Text, edit_number: Int, is_respelling: Bool }

fn labels_of(heading: Str, edit_number: Int, is_respelling: Bool = false) -> List<Label> {
  heading.split('/').map(name => Label { name, edit_number, is_respelling })
}

fn latest_respelling(labels: [Label]) -> Label? {
  labels.filter(label => label.is_respelling).sorted_by(label => -label.edit_number).first()
}

fn levels(heading: Str) -> Int { heading.count("/") + 1 }

// The heading at this level, counting from 0, on the way down to this one.
fn down_to(heading: Str, level: Int) -> Text { heading.split('/').list()[..level + 1].join("/") }

// Headings and targets are plain, and `labels` has the heading's spelling.
data Note {
  chapter: Int,
  heading: Text,
  labels: List<Label>,
  pages: List<Int> = [],
  is_main: Bool = false,
  is_repaginated: Bool = false,
  lost_pages: Bool = false,
  target: Text? = none,
  written_target: Text? = none,
  says_also: Bool = false,
  was_merged: Bool = false,
  was_moved: Bool = false,
  fate: Text? = none,  // why it's no longer live
  skips: Int = 0,      // how many edits would have taken it too deep while it was live
}

fn Note.new(chapter: Int, written: Written) -> Note {
  match written {
    :pages(at, one, other, is_main) => {
      pages = List.filled_by((one - other).abs() + 1, i => min(one, other) + i)
      Note { ..Note.at(chapter, at.text()), pages, is_main }
    }
    :see(at, target) => Note.reference(chapter, at.text(), target.text())
    :also(at, target) => Note {
      ..Note.reference(chapter, at.text(), target.text()),
      says_also: true,
    }
    :deep(word, is_target) => if is_target {
      Note.reference(chapter, "c", word.deep_text())
    } else {
      Note { ..Note.at(chapter, word.deep_text()), pages: [7] }
    }
  }
}

fn Note.at(chapter: Int, heading: Str) -> Note {
  Note { chapter, heading: plain(heading), labels: labels_of(heading, 0) }
}

fn Note.reference(chapter: Int, heading: Str, target: Str) -> Note {
  Note { ..Note.at(chapter, heading), target: plain(target), written_target: plain(target) }
}

fn Note.is_live(self) -> Bool { @fate is none }

fn is_beneath(heading: Str, other: Str) -> Bool { heading.starts_with("{other}/") }
fn is_within(heading: Str, other: Str) -> Bool { heading == other or is_beneath(heading, other) }

fn renamed(heading: Str, from: Str, to: Str) -> Text {
  if is_within(heading, from) { to + heading[from.size..] } else { heading }
}

fn fits(heading: Str) -> Bool { levels(heading) <= 5 }

// A note leaves behind whatever doesn't fit.
fn Note.rename(edit self, from: Str, to: Str) {
  (heading, target) = (renamed(@heading, from, to), @target.map(aim => renamed(aim, from, to)))
  target_fits = fits(target else "")
  if @is_live() and not (fits(heading) and target_fits) { @skips += 1 }
  if fits(heading) { @heading = heading }
  if target_fits { @target = target }
}

// For a note that's at `from` or beneath it.
fn Note.relabel(edit self, from: Str, typed: Str, number: Int, is_move: Bool) {
  to = plain(typed)
  var labels = labels_of(typed, number, is_respelling: to == from)
  (own, last) = (copy @labels[levels(from) - 1], labels.size - 1)
  if is_move { labels[last] = own }
  for level in 0..labels.size {
    stays_under = is_beneath(from, down_to(to, level))
    if stays_under { labels[level] = @labels[level] }
  }

  if is_move {
    labels[last] = latest_respelling([labels[last], own]) else labels[last]
  }

  @labels = labels + @labels[levels(from)..]
}

fn Note.undergo(edit self, action: Action, number: Int) {
  if action.route() is some((typed_from, typed_to)) {
    (from, to) = (plain(typed_from), plain(typed_to))
    if is_within(@heading, from) and fits(renamed(@heading, from, to)) {
      is_move = action is :move(_, _)
      if is_move { @was_moved = true } else { @was_merged = true }
      @relabel(from, typed_to, number, is_move)
    }

    @rename(from, to)
  }

  if not @is_live() { return }
  if action is :remove(at) and is_within(@heading, plain(at.text())) { @fate = "removed" }
  if action == :drop(@chapter) { @fate = "chapter_dropped" }
}

type Model { notes: List<Note>, listed: Set<Text> = Set() }

fn last_name(notes: [Note], heading: Str) -> Text? {
  here = notes.filter(note => note.is_live() and is_within(note.heading, heading))
  labels = here.map(note => note.labels[levels(heading) - 1])
  latest_respelling(labels)?.name else labels.sorted_by(label => label.edit_number).first()?.name
}

fn Model.spelled(self, heading: Str) -> Text {
  names = List.filled_by(levels(heading), level => last_name(@notes, down_to(heading, level)))
  names.map(name => name else "?").join("/")
}

fn Model.pages_of(self, heading: Str, only_main: Bool) -> List<Int> {
  here = @notes.filter(note => note.is_live() and note.heading == heading)
  here.filter(note => note.is_main or not only_main).flat_map(note => note.pages)
}

fn Model.has_content(self, heading: Str) -> Bool {
  not @pages_of(heading, false).is_empty() or @listed.any(other => is_beneath(other, heading))
}

// Where a reader ends up who starts at this heading, and follows references until there's content.
fn Model.follow(self, heading: Str, visited: List<Text>) -> List<Text> {
  if @has_content(heading) { return [heading] }
  if visited.has(heading) { return [] }

  has_terms_beneath = @notes.any(note => note.is_live() and is_beneath(note.heading, heading))
  onward =
    @notes.filter(note => note.heading == heading and (note.is_live() or not has_terms_beneath))
  Set.of(onward.filter_map(note => note.target))
    .keys()
    .flat_map(target => @follow(target, visited + [heading]))
}

fn Model.ends_of(self, note: Note) -> List<Text> {
  target = note.target else return []
  if not note.is_live() or target == note.heading { return [] }
  Set.of(@follow(target, []).filter(end => end != note.heading)).keys().sorted()
}

fn Model.references(self, heading: Str, ends: [Text]) -> Text {
  word = if @has_content(heading) { "also" } else { "see" }
  Set.of(ends).keys().sorted().map(end => " {word} {@spelled(end)}").join("")
}

// Returns the unbroken run of these pages that has this one.
fn run_around(pages: [Int], page: Int) -> (Int, Int) {
  var first = page, last = page
  while pages.has(first - 1) { first -= 1 }
  while pages.has(last + 1) { last += 1 }
  (first, last)
}

fn span(first: Int, last: Int) -> Text {
  if first == last { " {first}" } else { " {first}-{last}" }
}

fn spans(pages: [Int], suffix: Str) -> Text {
  var text = ""
  for first in 1..=(pages.max() else 0) {
    if pages.has(first) and not pages.has(first - 1) {
      text.add(span(first, run_around(pages, first).1) + suffix)
    }
  }

  text
}

fn Model.entry(self, heading: Str) -> Text {
  pages = spans(@pages_of(heading, false), "") + spans(@pages_of(heading, true), "*")
  ends = @notes.filter(note => note.heading == heading).flat_map(note => @ends_of(note))
  @spelled(heading) + pages + @references(heading, ends)
}

fn Model.outcome(self, note: Note) -> Text {
  if note.fate is some(fate) { return fate }

  var place = "", changes = ""
  if note.was_merged { changes.add(" merged") }
  if note.was_moved { changes.add(" moved") }
  if note.is_repaginated { changes.add(" repaginated") }
  if note.lost_pages { changes.add(" pages_cut") }
  if note.target is some(target) {
    ends = @ends_of(note)
    if ends.is_empty() {
      comes_back = target == note.heading or @follow(target, []).has(note.heading)
      return if comes_back { "points_to_itself" } else { "leads_nowhere" }
    }

    place = @references(note.heading, ends)
    if ends.size > 1 or ends[0] != note.written_target { changes.add(" redirected") }
    if @has_content(note.heading) != note.says_also {
      changes.add(if note.says_also { " became_see" } else { " became_see_also" })
    }
  } else {
    (first, last) = run_around(@pages_of(note.heading, false), note.pages[0])
    place = span(first, last)
    if last - first + 1 > note.pages.size { changes.add(" pages_joined") }
  }

  "listed {@spelled(note.heading)}{place}{changes}"
}

// Chapters 1 and 2, the edits that stand, and the layout.
pub data Book {
  drafts: List<Draft> = [[], []],
  actions: List<Action> = [],
  design: Design = Design {},
}

fn Book.notes(self) -> List<Note> {
  var notes = List<Note>()
  for at, draft in @drafts {
    for written in draft {
      var note = Note(at + 1, written)
      for earlier, action in @actions { note.undergo(action, earlier + 1) }
      notes.push(note)
    }
  }

  notes
}

// A page of the printed book. One that's skipped has no chapter, and one that's added wasn't
// marked.
data Printed { chapter: Int? = none, marked: Int? = none }

fn Book.printed(self) -> List<Printed> {
  var printed = List<Printed>()
  for (chapter, galley) in @design.galleys() {
    if @actions.has(:drop(chapter)) { continue }

    printed.grow_by(galley.pages_before, Printed {})
    if @design.start_on_odd and printed.size % 2 == 1 { printed.push(Printed {}) }
    for at, leaf in galley.leaves() {
      if leaf.trim == :kept { printed.push(Printed { chapter, marked: galley.first + at }) }
      printed.grow_by(leaf.added, Printed { chapter })
    }
  }

  printed
}

fn Book.laid_out_notes(self) -> List<Note> {
  var notes = @notes()
  printed = @printed()
  for edit note in notes {
    is_placed = printed.any(page => page.chapter == note.chapter)
    if not is_placed or not note.is_live() or note.pages.is_empty() { continue }

    found = note.pages.filter_map(marked => printed.find(Printed { chapter: note.chapter, marked }))
    if found.is_empty() {
      note.fate = "no_pages_left"
      continue
    }

    pages = List.filled_by(found[found.size - 1] - found[0] + 1, at => found[0] + at + 1)
    note.is_repaginated = pages != note.pages
    note.lost_pages = found.size < note.pages.size
    note.pages = pages
  }

  notes
}

// Returns each chapter's pages, with a dash for one that has none.
pub fn Book.chapter_pages(self) -> List<Text> {
  printed = @printed()
  List.filled_by(@drafts.size, at => {
    first = printed.find_where(page => page.chapter == at + 1) else return "-"
    last = printed.find_last_where(page => page.chapter == at + 1) else first
    copy span(first + 1, last + 1).trim()
  })
}

pub fn Book.is_too_deep(self) -> Bool { @notes().any(note => note.skips > 0) }

// Each of these says whether a write is refused for its depth.
pub fn Book.refuses_terms(self, chapter: Chapter, draft: Draft) -> Bool {
  var alone = Book { actions: @actions }
  alone.drafts[chapter - 1] = draft
  alone.is_too_deep()
}

pub fn Book.refuses_edit(self, action: Action) -> Bool {
  next = Book { ..self, actions: @actions + [action] }
  next.notes().sum(note => note.skips) > @notes().sum(note => note.skips)
}

pub fn Book.refuses_undo(self, at: Size) -> Bool {
  (now, next) = (@notes(), Book { ..self, actions: @actions[..at] + @actions[at + 1..] }.notes())
  List.filled_by(now.size, i => now[i].skips == 0 and next[i].skips > 0).has(true)
}

// Returns the code that this edit is refused with, for any reason but depth.
pub fn Book.refusal(self, action: Action) -> Text? {
  if action is :drop(_) and @actions.has(action) { return "chapter_dropped" }

  live = @notes().filter(note => note.is_live())
  headings = live.map(note => note.heading)
  if action is :remove(at) and not headings.any(heading => is_within(heading, plain(at.text()))) {
    return "no_such_heading"
  }

  (typed_from, typed_to) = try action.route()
  (from, to) = (plain(typed_from), plain(typed_to))
  named = headings + live.filter_map(note => note.target)
  if not named.any(heading => is_within(heading, from)) { return "no_such_heading" }
  if is_beneath(to, from) { return "beneath_itself" }
  if to != from { return none }

  name = last_name(live, from) else typed_from.split('/').list()[levels(from) - 1]
  shown = last_name(@laid_out_notes(), from) else name
  is_same = name == shown and "/{typed_to}".ends_with("/{name}")
  if action is :move(_, _) or is_same { "already_there" } else { none }
}

// The index's lines, and for each chapter, what its author is told.
pub data View { index: List<Text>, reports: List<List<Text>> }

fn Book.model(self) -> Model {
  var model = Model { notes: @laid_out_notes() }

  // Each round lists at least one more term's heading, until there's none left to list.
  loop {
    count = model.listed.size
    supported = model.notes.filter(note => {
      model.has_content(note.heading) or not model.ends_of(note).is_empty()
    })

    for heading in supported.map(note => note.heading) {
      for level in 0..levels(heading) { model.listed.add(down_to(heading, level)) }
    }

    if model.listed.size == count { return model }
  }
}

pub fn Book.view(self) -> View {
  model = @model()
  View {
    index: model.listed.keys().sorted().map(heading => model.entry(heading)),
    reports: List.filled_by(@drafts.size, at => {
      model.notes.filter(note => note.chapter == at + 1).map(note => model.outcome(note))
    }),
  }
}

// The full index, as a listing with no more than `depth` levels shows it.
type Abridged { full: Model, depth: Int }

fn Abridged.cut(self, heading: Str) -> Text { down_to(heading, min(levels(heading), @depth) - 1) }

fn Abridged.pages_of(self, heading: Str, only_main: Bool) -> List<Int> {
  origins = @full.listed.keys().filter(origin => @cut(origin) == heading)
  origins.flat_map(origin => @full.pages_of(origin, only_main))
}

fn Abridged.has_content(self, heading: Str) -> Bool {
  not @pages_of(heading, false).is_empty()
    or @full.listed.any(other => is_beneath(@cut(other), heading))
}

// Where a reader ends up who follows this heading's references until there's content.
fn Abridged.ends_of(self, heading: Str) -> List<Text> {
  var reached: List<Text> = [heading], next = 0
  while next < reached.size {
    at = copy reached[next]
    next += 1
    if at != heading and @has_content(at) { continue }

    for note in @full.notes.filter(note => @cut(note.heading) == at) {
      for end in @full.ends_of(note) { reached.push_unique(@cut(end)) }
    }
  }

  reached[1..].filter(end => @has_content(end)).sorted()
}

fn Abridged.entry(self, heading: Str) -> Text {
  pages = spans(@pages_of(heading, false), "") + spans(@pages_of(heading, true), "*")
  word = if @has_content(heading) { "also" } else { "see" }
  targets = @ends_of(heading).map(end => " {word} {@full.spelled(end)}")
  @full.spelled(heading) + pages + targets.join("")
}

pub fn Book.index_to(self, depth: Int) -> List<Text> {
  abridged = Abridged { full: @model(), depth }
  headings = abridged.full.listed.keys().filter(heading => levels(heading) <= depth)
  headings.sorted().map(heading => abridged.entry(heading))
}

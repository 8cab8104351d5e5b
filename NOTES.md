# Notes

## Open questions
None.

## Rules that must always hold
1. Every cross-reference leads to a heading with pages or subheadings.
2. No cross-reference points to itself.
3. Merging or moving headings keeps exactly the pages that were covered, and exactly those that were
   marked as main discussions.
4. Dropping a chapter removes only the entries that are left with no other support.
5. A heading is listed once, in order, and its page ranges neither overlap nor touch.
6. An author is told what became of every one of their terms.
7. Only a book's editor reshapes its index, an author changes only their own chapters, and nobody
   else sees the book.
8. Once a token has been replaced, by the route or by a restart with another setting, nothing more
   is saved with it, for any account.
9. Two names with the same plain form are never listed as two headings in the same place.
10. Joining them keeps exactly their pages and main pages, and leaves no reference that points to
    itself.
11. Placed chapters never share a page, and each of their listed terms lies within its own chapter's
    pages.
12. A listed term's remaining pages are all under its heading at their new numbers, and main if it's
    main.
13. No layout loses what an author sent: going back to the earlier one brings back the same index
    and reports.
14. In a listing with fewer levels, a heading has exactly its own pages and those of the deeper
    headings that went to it, and exactly their main pages. Rules 1, 2 and 5 hold there too.
15. With enough levels for every heading, that listing is the full index.
16. No merge or move changes a respelled name by bringing other terms to it, unless they carry a
    later respelling.
17. Undoing a book's latest edit never gets `too_deep`.

## Other rules
- Names match whatever their capitals and spacing, but accents count. So "Go" and "go" are one
  heading, as are "Maße" and "Masse".
- A name matches and sorts as its plain form does, at every level of a heading, a target or an edit.
  In that form ‘ and ’ are ', and “ and ” are ". U+2010, U+2011, U+2013 and U+2212 are each one -.
  U+00AD, U+200B, U+2060 and U+FEFF are left out. No other character has a plain form, so U+02BC
  isn't an apostrophe, and a direction mark such as U+200E makes another name.
- A name with nothing but spaces and format characters (category Cf) gets 400, wherever a term or an
  edit gives it.
- A report calls a match between two spellings neither a merge nor a redirection.
- A heading is spelled as in the book's first term whose author wrote that name. If none did, it's
  as the editor first typed it in a merge or a move. Merging it into itself with another spelling
  respells it, even as a term with no pages left spells it.
- A respelling beats those spellings, and any earlier respelling, while a term that it respelled is
  at or beneath the heading and isn't dropped or removed. A move takes it along. A merge of that
  very heading into another gives its terms a name anew, and so ends it.
- A respelling that an older build saved counts as an author's spelling until it's applied again, to
  terms that are sent or after any undo.
- Terms and edits read back as they were sent. Undoing an edit keeps the later ones, even those that
  no longer name any term, and is refused if the book would then be over a limit. README.md has the
  exceptions for an older book with too many references or levels.
- When a term skips an edit that's too deep, its heading and its target each go along if they fit.
  The report only calls it `merged` or `moved` if its heading went.
- In an older book, an old removal also takes its heading's look-alikes once it's applied again.
  That write gets no warning, and only the report shows it.
- Headings sort word by word, ignoring capitals and accents: symbols, then numbers by value, then
  letters. So Ł sorts as L, Æ as AE and ℝ as R. Other alphabets come after Z.
- Among names that begin alike, the one that ends there comes first, then one that goes on with
  " (", then one that goes on with ", ", and then the rest. A comma at either end of a name is just
  a symbol, so "a, b", "a b" and "a," come in that order. An entry's targets sort as headings do.
- A hyphen sorts as a symbol, and not as a space, so "real world" comes before "real-time".
- Decimals and powers don't sort by value: a point parts two numbers, and "2²" sorts as 22.
- A subheading's headings are listed even if nobody marked them.
- A reference to a heading that only refers onward is redirected to everywhere that those
  references end. One that ends nowhere is left out, and comes back if its target does.
- That also follows references that were dropped or removed. So "a, see b" stays "a, see c" when the
  chapter with "b, see c" is dropped. But any term that's still beneath a heading, listed or not,
  stops that heading's dropped or removed references from being followed. Another reference of its
  own doesn't, so if "b, see d" remains, "a" sees both c and d.
- A heading with pages or subheadings says "see also", and any other says "see", whichever its
  author wrote.
- A merge or a move takes along subheadings, and the references to them. Its destination needn't
  exist, so a merge can rename. A move with an empty `under` goes to the top level.
- A drop moves later pages only if its chapter is in the layout.
- A merge leaves no "see" behind. One from the old name to the new follows the merge, even if it's
  sent afterwards, and so points to itself.
- A heading that's only named by a reference can be merged, which mends a misspelled target.
- Edits also apply, in order, to terms that are sent later. So a removed heading stays removed until
  that edit is undone. A dropped chapter takes no terms until its drop is undone.
- A term that's sent under a name that was merged away follows that merge, even if a later edit has
  used the name again. Likewise one that's sent under a removed name is removed.
- Dropped and removed terms count toward a book's limits.
- A book's references have to fit both with its layout and without it.
- A layout's chapters run from page 1, in its order. Each skips its `pages_before`, and then with
  `start_on_odd`, an even page. It has its marked pages, less those cut, with new ones following
  each `after` page, even one that's cut. A dropped chapter takes no pages and skips none.
- A chapter that isn't in the layout takes no room, and its terms keep their pages as marked, even
  where those are also a placed chapter's. The report doesn't flag them.
- A term loses its pages that are cut or outside its chapter's `marked`. It runs from the new number
  of its first remaining page to that of its last, even across added pages. Ranges are joined after
  that.
- The index, its spellings and its references treat a term with no pages left as a dropped one.
  Edits and limits treat it as any other, so it can be merged or removed, and can make a move too
  deep.
- A layout has to fit in 1,000,000 pages with no chapter dropped, so no undo can take it past that.
  It may name a dropped chapter, and its chapters' `marked` pages may overlap.
- The list of chapters, the report and "the book's first term" go by chapter number, whatever the
  layout's order.
- A listing with N levels is made from the full index, after the edits and the layout. It has that
  index's headings of up to N levels, in the same order and spelling. A reference that the full
  index leaves out stays out, even if its target's first N levels are listed.
- A deeper heading's pages, main pages and references go to its first N levels, and a deeper target
  is cut to its first N. Ranges are then joined, each target is given once, and "see" or "see also"
  goes by what the heading has in that listing.
- There too, a reference to a heading that only refers onward is redirected, and one to itself is
  left out. That redirecting isn't held to 50,000 references.
- An author who has no chapter left in a book no longer sees it. A dropped chapter still counts.
- A book keeps the editor that it was started with. Staff don't see a book unless they're on it.
- All staff are trusted with every book, since they can get a token for any account.
- Edits' ids may come from one sequence, so their gaps can show how many edits other books had.
- Each copy of the server goes by its own `ADMIN_TOKEN`, so that's replaced when the last copy with
  the old one has stopped.
- Replacing a token waits for a write that's being made with it, and any that haven't begun get 401.
  A read that's under way still finishes. An account's writes take turns, even in different books.

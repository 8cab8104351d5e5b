# Notes

## Rules that must always hold
1. Every cross-reference leads to a heading with pages or subheadings, and none points to itself.
   That holds with fewer levels too.
2. In any listing, a heading is listed once, in order, and its page ranges neither overlap nor
   touch. Two names with the same plain form are never two headings in the same place.
3. Bringing headings together keeps exactly the pages that were covered, and exactly those that were
   marked as main discussions. That goes for a merge, a move and names that look alike. With fewer
   levels, a heading has just its own and those of the deeper headings that went to it.
4. With enough levels for every heading, a listing is the full index.
5. Dropping a chapter removes only the entries that are left with no other support.
6. No merge or move changes a respelled name by bringing other terms to it, unless they carry a
   later respelling.
7. Undoing a book's latest edit never gets `too_deep`.
8. Placed chapters never share a page, and each of their listed terms lies within its own chapter's
   pages.
9. A listed term's remaining pages are all under its heading at their new numbers, and main if it's
   main.
10. No layout loses what an author sent: going back to the earlier one brings back the same index
    and reports.
11. An author is told what became of every one of their terms.
12. Only a book's editor reshapes its index, an author changes only their own chapters, and nobody
    else sees the book.
13. Once a token has been replaced, by the route or by a restart with another setting, nothing more
    is saved with it, for any account.

## Other rules
### Names
- Accents count when names are matched, but capitals don't, so "Maße" matches "Masse".
- A name matches and sorts as its *plain form* does, at every level of a heading, a target or an
  edit. In that form ‘ and ’ are ', and “ and ” are ". U+2010, U+2011, U+2013 and U+2212 are each
  one -. U+00AD, U+200B, U+2060 and U+FEFF are left out. No other character has a plain form, so
  U+02BC isn't an apostrophe, and a direction mark such as U+200E makes another name.
- A report calls a match between two spellings neither a merge nor a redirection.

### Spellings
- A heading is spelled by its latest respelling, or else as in the book's first term whose author
  wrote that name, or else as the editor first typed it in a merge or a move. Only terms that are at
  or beneath the heading count, and not those that are dropped or removed.
- A respelling stays with the terms that it respelled, and a move takes it along. A merge of that
  very heading into another gives its terms a name anew, and so ends it.
- A heading can be respelled even as a term with no pages left spells it.

### References
- A reference that ends nowhere is left out, and comes back if its target does.
- Redirecting also follows references that were dropped or removed. So "a, see b" stays "a, see c"
  when the chapter with "b, see c" is dropped. But any term that's still beneath a heading, listed
  or not, stops that heading's dropped or removed references from being followed. Another reference
  of its own doesn't, so if "b, see d" remains, "a" sees both c and d.
- A reference that the full index leaves out stays out of a listing with fewer levels, even if its
  target's first levels are listed.

### Edits
- A merge leaves no "see" behind. One from the old name to the new follows the merge, even if it's
  sent afterwards, and so points to itself.
- A heading that's only named by a reference can be merged, which mends a misspelled target.
- Until an edit is undone, a term that's sent under a name that it merged away or removed is merged
  or removed too, even if a later edit has used the name again. A dropped chapter takes no terms.

### Layouts
- A layout may name a dropped chapter, and its chapters' `marked` pages may overlap.
- Added pages follow their `after` page, even one that's cut.
- A term loses its pages that are cut or outside its chapter's `marked`, and takes in any that are
  added between those that remain. Ranges are joined after that.
- A chapter that isn't in the layout takes no room, so dropping it moves no pages. The report
  doesn't flag its terms, even where their pages are also a placed chapter's.
- The index, its spellings and its references treat a term with no pages left as a dropped one.
  Edits treat it as any other, so it can be merged or removed, and can make a move too deep.
- The list of chapters, the report and "the book's first term" go by chapter number, whatever the
  layout's order.

### Access
- An author who has no chapter left in a book no longer sees it. A dropped chapter still counts.
- A book keeps the editor that it was started with.
- Staff don't see a book unless they're on it. But they're all trusted with every book, since they
  can get a token for any account.
- Edits' ids may come from one sequence, so their gaps can show how many edits other books had.
- Replacing a token waits for a write that's being made with it, and any that haven't begun get 401.
  A read that's under way still finishes. An account's writes take turns, even in different books.

### Older books
- A respelling that an older build saved counts as an author's spelling until it's applied again, to
  terms that are sent or after any undo.
- When a term skips an edit that's too deep, its heading and its target each go along if they fit.
  The report only calls it `merged` or `moved` if its heading went.

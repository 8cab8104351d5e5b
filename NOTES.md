# Notes

## Open questions
- **Do later pages move up when a chapter is dropped?** Here they don't. Page numbers are the
  book's own, and stay as their authors gave them until a chapter's terms are sent again.
- **Are "Go" and "go" one heading?** Here they are, since contributors rarely agree on capitals. To
  keep two apart, qualify one, as in "Go (language)". So are "Maße" and "Masse". A report shows the
  shared spelling, but doesn't call that a merge.
- **Should a merge leave "old name, see new name" behind?** Here it doesn't.
- **Should names that only look alike be one heading?** Here they aren't. A curly apostrophe, a soft
  hyphen or a zero-width space makes a second entry, which the editor has to merge, and a name may
  be nothing but a zero-width space. Ignoring those would join headings in books that exist.
- **Should dropped and removed terms count toward a book's limits?** Here they do, since they can
  come back. So dropping a chapter makes no room for its replacement, unless its terms are cleared
  first. A drop is also refused if redirecting would make too many references.
- **Should a name that was merged away be free to use again?** Here it isn't, for authors. If
  "memory" is merged into "RAM" and "cache" is then moved under a new "memory", a term that's sent
  as "memory / cache" goes to "RAM / cache". Otherwise a resent chapter would undo the merge.
- **Should a subheading that isn't listed cut off a reference?** Here it does. When "b, see c" is
  dropped, "a, see b" is left out if b has any term beneath it, even one that leads nowhere.
- **May an editor learn how busy other books are?** Here they can. Edits' ids come from one
  sequence, so the gaps in a book's show how many edits all others had. Each book could count its
  own instead.
- **Are all staff trusted with every book?** Here they are, in effect. They can get a token for any
  account, an editor's or the admin's included, and a staff account can't be demoted.

## Rules that must always hold
1. Every cross-reference leads to a heading with pages or subheadings.
2. No cross-reference points to itself.
3. Merging or moving headings keeps exactly the pages that were covered, and exactly those that were
   marked as main discussions.
4. Dropping a chapter removes only the entries that are left with no other support.
5. A heading is listed once, in order, and its page ranges neither overlap nor touch.
6. An author is told what became of every one of their terms.
7. Only a book's editor reshapes its index, an author changes only their own chapters, and nobody
   else sees the book.
8. Once a token's replacement has been answered, nothing more is saved with that token.

## Other rules
- Names match whatever their capitals and spacing, but accents count. A heading is spelled as in the
  book's first term whose author wrote that name. If none did, it's as the editor first typed it in a
  merge or a move. Merging it into itself with other capitals respells it.
- An edit is listed as it was sent. Undoing one keeps the later edits, even those that no longer
  name any term, and is refused if the book would then be over a limit.
- Headings sort word by word, ignoring capitals and accents: symbols, then numbers by value, then
  letters. So Ł sorts as L, Æ as AE and ℝ as R. Other alphabets come after Z.
- A subheading's headings are listed even if nobody marked them.
- A reference to a heading that only refers onward is redirected to everywhere that those
  references end. One that ends nowhere is left out, and comes back if its target does.
- That also follows references that were dropped or removed, unless their heading still has terms
  beneath it. So "a, see b" stays "a, see c" when the chapter with "b, see c" is dropped.
- A heading with pages or subheadings says "see also", and any other says "see", whichever its
  author wrote.
- A merge or a move takes along subheadings, and the references to them. Its destination needn't
  exist, so a merge can rename. A move with an empty `under` goes to the top level.
- A heading that's only named by a reference can be merged, which mends a misspelled target.
- Edits also apply, in order, to terms that are sent later. So a removed heading stays removed until
  that edit is undone. A dropped chapter takes no terms until its drop is undone.
- An author who has no chapter left in a book no longer sees it. A dropped chapter still counts.
- A book keeps the editor that it was started with. Staff don't see a book unless they're on it.
- Replacing a token waits for a write that's being made with it, and any that haven't begun get 401.
  A read that's under way still finishes. An account's writes take turns, even in different books.

# Notes

## Open questions
- **Do later pages move up when a chapter is dropped?** Here they don't. Page numbers are the
  book's own, and stay as their authors gave them until a chapter's terms are sent again.
- **Are "Go" and "go" one heading?** Here they are, since contributors rarely agree on capitals. To
  keep two apart, qualify one, as in "Go (language)".
- **Should a merge leave "old name, see new name" behind?** Here it doesn't.

## Rules that must always hold
1. Every cross-reference leads to a heading with pages or subheadings.
2. No cross-reference points to itself.
3. Merging or moving headings keeps exactly the pages that were covered, and exactly those that were
   marked as main discussions.
4. Dropping a chapter removes only the entries that are left with no other support.
5. A heading is listed once, in order, and its page ranges neither overlap nor touch.
6. An author is told what became of every one of their terms.
7. Only a book's editor reshapes its index, an author changes only their own chapters, and nobody
   else sees the book.

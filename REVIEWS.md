# Reviews

## 2027-01-09, after fewer levels were added
One small bug, in sorting. No lost data, wrong page, bad reference or breach of access was found.

### Bug: a number with a thousands comma isn't sorted by its value
- **Input.** Send a chapter four terms with any pages, headed "80-20 rule", "999 calls",
  "1,000 cuts" and "10,000-hour rule". Then `GET /books/:book/index`.
- **Right answer.** That same order, since NOTES.md says that numbers sort by value.
- **What it did.** "1,000 cuts", "10,000-hour rule", "80-20 rule", "999 calls".

### For the owner to decide
Each of these was seen on the built server.
- **Should decimals sort by value?** "0.5 micron" comes before "0.25 micron", and "1.5 V" before
  "1.25 V". That's wrong for measures, but the same rule rightly puts "802.3" before "802.11".
  Powers are out of order too: "2²" comes between "10,000 hours" and "50".
- **Should an inverted heading come before longer ones?** "data, types of" follows "data
  structures", and "Smith, John" follows "Smith Barney". Many house styles have the comma first.
- **Should a listing with fewer levels have a limit?** This is NOTES.md's second question. With
  5,000 of "hub / xN, see tN" and 10,000 of "sN, see hub", the full index takes 0.5 s, and
  `levels=1` gets 507 after 14 s and 2 GB. A hundred such hubs that refer to each other take 15 s
  for 500,000 references. Both books are contrived, but any author can send the request.
- **Should a chapter that's left out of a layout be flagged?** Its terms keep their marked pages, so
  they can send a reader into a placed chapter. The report calls them `listed`, with no `changes`.
- **Should a dropped reference be followed when its heading still has another?** With "a, see b",
  "b, see c" and "b, see d", drop the chapter that has "b, see c". Then "b" says "see d", but "a"
  still says "see c" as well as "see d".
- **Should direction marks be ignored in names?** "cache" with U+200E in front, as pasting can leave
  it, is a second entry that looks just like "cache". NOTES.md's list doesn't have that character.

### What was tried, and held
- 533 random books, through 8,528 sends, edits, undos and layouts. After each, the index, all five
  `levels`, the report's statuses and the chapters' pages matched a model written for this review.
- Odd values of `levels`, huge numbers, unknown fields, and names that look like SQL or JSON.
- A book's routes as a stranger, an author, a former author and staff. One `idempotency-key` sent
  eight times at once, and again with another body, book or caller.
- 4,000 reads during drops and undos under a layout, none of which mixed two states. Forty authors
  sending at once during a merge. Killing the server among merges and undos, and starting it again.
- A chain of 20,000 references, and books of 20,000 terms with long names and 1,999 edits. With
  costly Unicode those took up to 17 s to list and 15 s to undo, and `/healthz` gave 503 at times,
  as README.md warns. The undo that it says can pass 60 s wasn't reached.

Books saved by older versions weren't tried.

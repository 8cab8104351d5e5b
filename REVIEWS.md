# Reviews

## 2027-01-09, after fewer levels were added
One small bug, in sorting. No lost data, wrong page, bad reference or breach of access was found.

### Bug: a number with a thousands comma isn't sorted by its value
- **Input.** Send a chapter four terms with any pages, headed "80-20 rule", "999 calls",
  "1,000 cuts" and "10,000-hour rule". Then `GET /books/:book/index`.
- **Right answer.** That same order, since NOTES.md says that numbers sort by value.
- **What it did.** "1,000 cuts", "10,000-hour rule", "80-20 rule", "999 calls".

### For the owner to decide
Each of these was seen on the built server.
- **Should decimals sort by value?** "0.5 micron" comes before "0.25 micron", and "1.5 V" before
  "1.25 V". That's wrong for measures, but the same rule rightly puts "802.3" before "802.11".
  Powers are out of order too: "2²" comes between "10,000 hours" and "50".
- **Should an inverted heading come before longer ones?** "data, types of" follows "data
  structures", and "Smith, John" follows "Smith Barney". Many house styles have the comma first.
- **Should a listing with fewer levels have a limit?** This is NOTES.md's second question. With
  5,000 of "hub / xN, see tN" and 10,000 of "sN, see hub", the full index takes 0.5 s, and
  `levels=1` gets 507 after 14 s and 2 GB. A hundred such hubs that refer to each other take 15 s
  for 500,000 references. Both books are contrived, but any author can send the request.
- **Should a chapter that's left out of a layout be flagged?** Its terms keep their marked pages, so
  they can send a reader into a placed chapter. The report calls them `listed`, with no `changes`.
- **Should a dropped reference be followed when its heading still has another?** With "a, see b",
  "b, see c" and "b, see d", drop the chapter that has "b, see c". Then "b" says "see d", but "a"
  still says "see c" as well as "see d".
- **Should direction marks be ignored in names?** "cache" with U+200E in front, as pasting can leave
  it, is a second entry that looks just like "cache". NOTES.md's list doesn't have that character.

### What was tried, and held
- 533 random books, through 8,528 sends, edits, undos and layouts. After each, the index, all five
  `levels`, the report's statuses and the chapters' pages matched a model written for this review.
- Odd values of `levels`, huge numbers, unknown fields, and names that look like SQL or JSON.
- A book's routes as a stranger, an author, a former author and staff. One `idempotency-key` sent
  eight times at once, and again with another body, book or caller.
- 4,000 reads during drops and undos under a layout, none of which mixed two states. Forty authors
  sending at once during a merge. Killing the server among merges and undos, and starting it again.
- A chain of 20,000 references, and books of 20,000 terms with long names and 1,999 edits. With
  costly Unicode those took up to 17 s to list and 15 s to undo, and `/healthz` gave 503 at times,
  as README.md warns. The undo that it says can pass 60 s wasn't reached.

Books saved by older versions weren't tried.

## 2027-01-09, a second look at the same program
Two bugs: one in replacing the admin's token, and a rare one in older books. The sorting bug above
is still open.

### Bug: replacing the admin's token leaves the old one working
- **Input.** With `ADMIN_TOKEN`, send `POST /accounts/1/token`. Account 1 is the admin's. Then, still
  with `ADMIN_TOKEN`, send `POST /accounts` with `{"name": "late", "role": "staff"}`.
- **Right answer.** Either the first is refused, since that token is a setting, or the second gets
  401. README.md says that the route replaces an account's token, and NOTES.md's rule 8 says that
  nothing more is saved with a token once that's been answered. Neither leaves out the admin.
- **What it did.** Both got 201, and the new member of staff was saved. So someone who replaces a
  leaked admin token is told that it worked, when it hasn't. The admin then has two tokens, and the
  new one still works after a restart with another `ADMIN_TOKEN`.

### Bug: an older book can have edits that each block the other's undo
- **Input.** On a build from before look-alikes matched (81d9388), send chapter 1 "O'Neil / a / b /
  c / d" 1, "O’Neil" 2, "x-y / a / b / c / d" 3 and "x–y" 4, with an en dash. Move ["O’Neil"] under
  ["O'Neil"], and ["x–y"] under ["x-y"]. Start today's build on that database, and undo either move.
- **Right answer.** 204. The ticket for look-alikes (18a790a) says that an older book's edits "can be
  undone", and README.md's remedy for such a book is "Undo the old edit first."
- **What it did.** Both undos get 409 `too_deep`, in either order. So does undoing a new edit, and
  sending chapter 1 again unchanged. Emptying that chapter let both moves be undone, but nothing
  tells the editor so. It takes deep headings and look-alikes together, so it should be rare.

### For the owner to decide
Each of these was seen on the built server.
- **Should an older book warn before an old removal takes more?** README.md names this gap. An editor
  had removed the duplicate "Moore’s law", and kept "Moore's law" and "speedup, see Moore's law".
  After the upgrade both are listed, until any other edit is undone or their chapter is sent again
  unchanged. That gets 204, and both leave the index. Only the report says so.
- **Should there be a way to keep "caching, see cache" after merging "caching" into "cache"?** It's
  settled that a merge leaves none by itself. But one that an author wrote goes too, and one that's
  sent afterwards follows the merge. Both are reported as `points_to_itself`.
- **Should the editor's respelling outlast a later merge?** Chapter 1 has "caching / lru" and chapter
  2 "cache / lru". Respell the second as "cache / LRU", and then merge "caching" into "cache". The
  index says "cache / lru" again.
- **Should a removed name be usable again?** Remove "misc", and merge "other" into "misc". Now "misc"
  is listed, but a term that an author then sends under it is `removed`.
- **Should a hyphen sort as a space?** "real time", "real world" and "real-time" come in that order,
  which parts two spellings that the editor would want to spot and merge.
- **Should U+02BC match an apostrophe?** "Mooreʼs law" with it is a second entry that looks just like
  "Moore’s law". NOTES.md's list doesn't have that character.

### What was tried, and held
- 480 random books saved by three older builds (d5d1ffc, 81d9388 and 187d90c), and opened by today's.
  Terms and edits read back the same, and no term with pages changed its status. Where no look-alikes
  had to join, the index and the report were the same too. With every edit undone, each matched a
  new twin, but for six that met the second bug.
- Two copies of the server on one database, with ten writers, while its connections were cut 60
  times. Each 503 was retried with its key, on either copy. After 5,736 writes each chapter had its
  last terms, no edit was lost or made twice, and the saved places still matched the edits. A
  replaced token got 401 from the other copy.
- Uploads that stall or are cut short, which saved nothing and didn't hold up the editor. A hundred
  merges at once on a book of 20,000 terms, while another book still listed in under a second.
- Broken JSON, repeated fields, bad UTF-8 and a NUL in a title, which all got 400. Sending back terms
  and a layout just as they were read. Paging through 195 books.
- 38,000 names that go through Unicode's scripts, symbols and spaces. Each was saved, read back as
  sent, listed and reported.
- Books of 20,000 terms under one heading, or with references in a ring, a clique, a fan or a chain,
  and 2,000 cuts in one chapter. No listing, report, drop or undo took half a second.

Restarting Postgres itself, and running an old build beside a new one, weren't tried.

# Book index

This is an HTTP service that merges the index terms of a book's authors into one index. It keeps its
data in Postgres.

Each author sends the *terms* of their chapter. A term gives a *heading*, such as "cache", and
either some pages or a cross-reference to another heading. The book's editor then makes *edits*,
which merge, move or remove headings or drop a chapter, and can send a *layout* that says how the
pages run. The service joins page ranges, repairs cross-references, returns the sorted *index*, and
gives each author a *report* of what became of their terms.

## Try it
You need `stet`, Postgres, `openssl` and `curl` 7.82 or later, and port 8080 has to be free. Paste
all of this into a shell in the project's folder. It builds the server, starts it on a new
development database, makes a small index and stops the server.

```sh
stet build
export ADMIN_TOKEN=$(openssl rand -hex 16)
DATABASE_URL= DATA=$(mktemp -d) kit/bin/with-database tmp/main > tmp/server.log 2>&1 &
SERVER=$!
curl -s -o /dev/null --retry 60 --retry-connrefused --retry-delay 1 127.0.0.1:8080/healthz

api() {
  curl -s -X "$2" "127.0.0.1:8080$3" -H "Authorization: Bearer $1" ${4:+--json} ${4:+"$4"} | awk 1
}
token() { api "$ADMIN_TOKEN" POST "/accounts/$1/token" | cut -d '"' -f 4; }

api "$ADMIN_TOKEN" POST /accounts '{"name": "Eve", "role": "member"}'; EVE=$(token 2)
api "$ADMIN_TOKEN" POST /accounts '{"name": "Ann", "role": "member"}'; ANN=$(token 3)
api "$ADMIN_TOKEN" POST /books '{"title": "Systems", "editor_id": 2}'
api "$EVE" PUT /books/1/chapters/1 '{"title": "Memory", "author_id": 3}'
api "$ANN" PUT /books/1/chapters/1/terms '{"terms": [
  {"heading": ["cache"], "pages": {"first": 3, "last": 5}, "is_main": true},
  {"heading": ["caching"], "pages": {"first": 6, "last": 9}},
  {"heading": ["buffer"], "see": ["caching"]}]}'
api "$EVE" POST /books/1/edits '{"action": "merge", "heading": ["caching"], "into": ["cache"]}'
api "$EVE" GET /books/1/index
api "$ANN" GET /books/1/report
kill $SERVER
```

The admin adds two accounts, and a book that Eve edits. Eve gives chapter 1 to Ann, who sends three
terms, and then merges "caching" into "cache". After the build's messages, these replies come back.
The last two are the index and Ann's report, with line breaks added here.

```json
{"id":2}
{"id":3}
{"id":1,"title":"Systems","editor_id":2}
{"id":1}
{"entries":[
  {"heading":["buffer"],"pages":[],"main_pages":[],"see":[["cache"]],"see_also":[]},
  {"heading":["cache"],"pages":[{"first":3,"last":9}],"main_pages":[{"first":3,"last":5}],
   "see":[],"see_also":[]}]}
{"terms":[
  {"chapter":1,"term":{"heading":["cache"],"pages":{"first":3,"last":5},"is_main":true},
   "status":"listed","changes":["pages_joined"],"heading":["cache"],"pages":{"first":3,"last":9}},
  {"chapter":1,"term":{"heading":["caching"],"pages":{"first":6,"last":9},"is_main":false},
   "status":"listed","changes":["merged","pages_joined"],"heading":["cache"],
   "pages":{"first":3,"last":9}},
  {"chapter":1,"term":{"heading":["buffer"],"is_main":false,"see":["caching"]},
   "status":"listed","changes":["redirected"],"heading":["buffer"],"see":[["cache"]]}]}
```

So the index has "buffer, see cache", and "cache, 3-9" with 3-5 as its main discussion.

## Using it
This section covers everyday use, and NOTES.md has the finer rules.

### Terms
A heading is a list of names from the top level down, as in `["cache", "eviction"]`. A term has a
`heading`, and one of `pages`, `see` and `see_also`. With `is_main`, its pages are a main
discussion. An author sends all of a chapter's terms at once, and they replace the last ones.

Names match whatever their capitals and spacing, and whether or not a tool has curled their quotes,
made a hyphen an en dash or slipped in a soft hyphen. NOTES.md lists the characters. A name with
nothing but spaces and Unicode format characters (category Cf) gets 400, in a term or in an edit.

### Edits
An edit is one of these:

    {"action": "merge", "heading": ["caching"], "into": ["cache"]}
    {"action": "move", "heading": ["LRU"], "under": ["cache", "eviction"]}
    {"action": "remove", "heading": ["miscellany"]}
    {"action": "drop_chapter", "chapter": 4}

A merge or a move takes along the heading's subheadings, and the references to them. Its destination
needn't exist, so a merge can rename. A move with an empty `under` goes to the top level. Merging a
heading into itself with another spelling *respells* it.

Edits also apply, in order, to terms that are sent later, so an author's revision doesn't undo the
editor's work. Undoing an edit keeps the later ones, even those that no longer name any term, and is
refused if the book would then be over a limit. Terms and edits always read back as they were sent.

### The index
The index is a list of `entries`, with each heading just ahead of its subheadings. An entry has its
`heading`, all of its `pages`, the `main_pages` among those, `see` and `see_also`. A subheading's
headings are listed even if nobody marked them. A heading with pages or subheadings says "see also",
and any other says "see", whichever its author wrote.

At each level, and among an entry's targets, names sort word by word, ignoring capitals and accents.
So Ł sorts as L, Æ as AE and ℝ as R. Where two names first differ, they go in this order:
1. The name that ends there comes first, as "cache" does.
2. A qualifier, which begins with " (", is next, as in "cache (CPU)".
3. An inversion, which begins with ", ", follows, as in "cache, L1". A comma at either end of a name
   is just a symbol, so "a, b", "a b" and "a," come in that order.
4. Spaces and symbols come next, as in "cache line". A hyphen is a symbol and not a space, so
   "real world" comes before "real-time".
5. Numbers follow, by value. One to three digits, followed by groups of a comma and exactly three
   digits, are one number, so "999" comes before "1,000". Other commas and all points part numbers,
   so "0.5" comes before "0.25", as "802.3" does before "802.11". The power "2²" sorts as 22.
6. Letters come last, with other alphabets after Z.

### The report
The report gives each term a `status`: `listed`, `chapter_dropped`, `removed`, `no_pages_left`,
`points_to_itself` or `leads_nowhere`. A listed one also has its `heading` and its `pages`, `see` or
`see_also` as they are now, and its `changes`: `merged`, `moved`, `repaginated` (its own range isn't
the one that was marked), `pages_cut` (it lost some marked pages), `pages_joined`, `redirected`,
`became_see` or `became_see_also`.

### The layout
The layout says how the book's pages run, so that authors can keep the numbers on their own proofs.
A book starts with an empty one, which changes nothing.

    {"start_on_odd": true, "chapters": [
      {"number": 1, "marked": {"first": 1, "last": 19}},
      {"number": 3, "marked": {"first": 41, "last": 60}, "pages_before": 2,
       "cut": [{"first": 50, "last": 51}], "added": [{"after": 48, "count": 1}]}]}

`marked` is the chapter's pages on its author's proof, and `cut` and `added` use those numbers. A
chapter needs only its `number` and `marked`. It's *placed* if it's in the layout and isn't dropped,
and only then does it take or skip any pages. Here chapter 1 is on pages 1-19 and chapter 3 on
23-41, or on 3-21 while chapter 1 is dropped. The index and the report give the new pages.

A layout gets 400 if it names a chapter twice, if a cut or an `after` is outside `marked`, or if a
chapter has cuts that overlap, the same `after` twice or all of its marked pages cut. So does a
`count` below 1, a negative `pages_before`, or a layout that's over the limits below. Otherwise it
can get 409, with `no_such_chapter` or `too_many_references`.

### Fewer levels
`GET /books/1/index?levels=N` suits a house style that limits subheadings. N is 1 to 5, and any
other value gets 400. The listing is made from the full index, and keeps its order and spelling. A
deeper heading's pages and references go to its first N levels, and a deeper target is cut to its
first N. So with two levels, "cache / eviction / LRU, 6-7" becomes part of "cache / eviction". A
reference that would then point to itself is left out, and one to a heading that's left with only
references is redirected to where those end. Nothing is saved, and the report still speaks of the
full index.

### Routes
Each request carries its account's token, as in the example. An account's `role` is `member` or
`staff`, and the admin is staff.

| Route | Who | What it does |
|-|-|-|
| `POST /accounts`, `POST /accounts/:id/token` | staff | Adds an account, or replaces its token |
| `POST /books` | staff | Starts a book, and names its editor |
| `GET /books` | any account | Lists the books that they edit or write for, a page at a time |
| `PUT /books/:book/chapters/:number` | editor | Adds a chapter, or changes its title or author |
| `GET /books/:book/chapters` | editor, authors | Lists the chapters, with the `pages` of each that's placed |
| `PUT`, `GET /books/:book/chapters/:number/terms` | editor, its author | Replaces or reads the chapter's terms |
| `POST /books/:book/edits` | editor | Makes an edit |
| `DELETE /books/:book/edits/:id` | editor | Undoes one, as if it had never been made |
| `GET /books/:book/edits` | editor, authors | Lists the edits |
| `PUT /books/:book/layout` | editor | Replaces the layout |
| `GET /books/:book/layout` | editor, authors | Reads it back, with its defaults filled in |
| `GET /books/:book/index` | editor, authors | Returns the sorted index. `?levels=N` gives it at most N levels |
| `GET /books/:book/report` | editor, authors | Says what became of the caller's terms. The editor gets everyone's |

Bad input gets 400. A write that the book's state rules out gets 409 with a `code`, and changes
nothing. A write that's repeated with the same `idempotency-key` header is made only once.

## What's proved
The compiler proves these statements for every input. `stet prove` runs the proofs.

**The index** that a caller is sent, after the edits and the layout, keeps these rules.
src/support.stet states them.
- It has one entry for each heading that has pages, a reference that leads to some, or a subheading
  with either, and no other entries.
- An entry has exactly the pages that its terms give it, leaving out those that are dropped or
  removed or have no pages left, and exactly their main pages. Its ranges are in order, and neither
  overlap nor touch.
- A reference to a heading that only refers onward is redirected to wherever those references end.
  An entry has all of its terms' references, redirected in that way, and no others. It says "see
  also" if it has pages or subheadings, and otherwise "see".
- No cross-reference points to itself, and each leads to an entry with pages or subheadings.

**A listing with fewer levels** keeps these rules, which src/proofs/levels.stet states.
- It has the full index's headings of up to that many levels, once each, and no others.
- A heading has exactly its own pages and those of the deeper headings that went to it, and exactly
  their main pages. Its ranges are in order, and neither overlap nor touch.
- Its references are the full index's, with each heading and target cut to that many levels. They're
  then redirected, and called "see" or "see also", as above. None points to itself, and each leads
  to an entry with pages or subheadings.
- With enough levels for every heading, it's the full index.

**Edits** keep these rules, for any terms and any list of edits. src/proofs/edits.stet states them.
- No edit takes a term with pages out of the index, except by dropping its chapter or removing its
  heading. A reference can also go because an edit leaves it pointing to itself or leading nowhere.
- A term's heading and its target each follow every merge and move that leaves it within 5 levels,
  and skip any other. That goes for a dropped or removed term too. What its author wrote never
  changes.
- Edits are too deep just when one of them takes a heading or a target past 5 levels, not counting
  terms that are dropped or removed by then.
- An undo is too deep just when some term fits all of the edits, but not those that are kept. That's
  never so for the latest edit. That the route passes in those two lists is only tested.
- After a merge or a move, a heading has exactly the pages and main pages of the headings that went
  there or stayed there.
- After a drop, a heading has exactly the pages and main pages that the other chapters give it, and
  every heading that those would list by themselves is still listed.
- Those last two also hold under any layout, by the pages' new numbers.

**The layout** keeps these rules, which src/proofs/layouts.stet states by counting pages one at a
time.
- Placed chapters run from page 1 in the layout's order, and no two share a page. Each skips its
  `pages_before`, and then with `start_on_odd`, an even page. It has its marked pages, less those
  cut and plus those added.
- A term of a placed chapter runs from the new number of its first remaining page to that of its
  last, inside its chapter's pages. Unless it's dropped or removed, it has `no_pages_left` just when
  none remain.
- The terms of a chapter that isn't in the layout keep their pages, even where those are also a
  placed chapter's.
- Each remaining page of a listed term is in its heading's entry at its new number, and main if the
  term is.
- A layout is only saved if it ends by page 1,000,000, and no drop makes it end later.

**What's saved.** Sending terms or undoing an edit saves each term where the book's edits put it,
starting from what its author wrote. If the terms were in those places before a new edit, they still
are after it. No other route calls the code that saves terms or edits, so sending a layout changes
neither.

**A report** has one outcome for each loaded term of the caller's chapters, in order, with its true
status. A term that's called listed has its heading in the index, and is told that heading, and the
whole range that its pages are in or all the headings that it refers to.

**Access.** An editor or an author who writes to a book is looked up again after taking its lock.
Every write comes after the call that checks the caller's token again, in the same transaction. No
stored token signs in as account 1. That these checks otherwise let in just the right people is only
tested.

**Where the proofs stop.** They begin with the rows that were loaded and end with the records that
are saved or sent, so they don't cover SQL or JSON. They say nothing of a request that fails or
panics, so they don't show that a valid one is accepted. Which names match, how a heading is
spelled and how headings sort are only tested, along with the rest of the next section.

## What's only tested
`stet test --thorough --scripts` runs the tests.

Generated books are compared with a plain model, in memory and through the server. That tests these
things:
- A heading has the right spelling, look-alikes included, and a report has the right `changes`.
- A listing with fewer levels keeps the full index's spellings and order.
- An entry gives each target once, in order.
- Valid terms, edits, undos and layouts are accepted, and any other terms, edit or undo is refused
  with the right code.
- An edit takes the right heading, and sends it to the right place.
- The list of chapters has the right `pages`, and the chapters that are dropped are found.
- An older book whose edits no longer fit works, and can be undone to the start, latest edit first.
- The right rows are loaded and saved. A book whose edit was undone is also compared with a twin
  that never had it.

Other generated cases test these:
- A name matches and sorts as its plain form. Each Unicode character is also tried by itself, to see
  that the plain form changes no others.
- Names that begin alike sort by how they go on, and numbers by value.
- The latest respelling outlasts each merge and move that doesn't give its terms a name anew.
- A blank name is refused wherever a term or an edit gives it.
- Going back to an earlier layout brings back the same chapters, index and report.
- An older book keeps exactly its pages and main pages as its look-alikes join.
- After any replacements, by the route or by a restart, just each account's newest token works.

Hand-written cases test the rest:
- Other names match and sort as they should.
- The limits on terms, references and edits hold, and a refused edit or undo changes nothing.
- A layout is refused for each of its other faults, and then changes nothing.
- Bad values of `levels` are refused.
- An older book that has a blank name, or too many references, still works.
- Writes and undos that race take turns, and a retry is made only once.
- The largest book goes through each route, in test/largest.py and test/largest_levels.py, and with
  the most edits in slow/most_edits.sh.
- Nothing is saved with a token once its replacement has been answered, on each route.
- Each caller may do only what the table of routes says. Generated requests also try to cross
  between books on each of a book's routes, and to learn a book's terms from outside it. They don't
  try every kind of edit or term.

## What's checked as it runs
- Postgres refuses a term that isn't exactly one kind, has a backward range or has no chapter.
- Each write of terms, edits or a layout checks that the book stays within its limits.
- Nothing checks the saved places against the saved edits when they're read, so a change made
  straight to the database goes unnoticed until an undo places every term again. Terms that were
  saved before the migration `add_name_ranks` keep the capitals that they had until then, too.

## Limits
A name has up to 200 bytes, and a heading 5 levels. Chapters are numbered 0 to 999, and
pages 1 to 1,000,000. A chapter has up to 2,000 terms. A book has up to 20,000 terms and 2,000
edits, and 50,000 references, counting each heading that one is redirected to. Dropped and removed
terms and references still count, as do terms with no pages left, and the references have to fit
both with the layout and without it. A layout has up to 2,000 cuts and additions, and ends by page
1,000,000 with no chapter dropped.

With all of its names at their longest, such a book takes about 3 s and 1 GB to list, and up to 15 s
for an undo. Names made of the costliest Unicode characters raise that to 20 s and 2 GB, and can
take an undo past the limit of 60 s, so that it fails with 500. `/healthz` can answer 503 during
such work, and each listing that runs at once needs its own memory.

A listing with fewer levels takes about as long, and up to 1.4 GB with the longest names. But its
redirected references aren't held to 50,000: if 1,000 headings refer to one that's left with 1,000
references, it has a million. With short names 4 million take 4 s, and 50 million fail with 507.

## Running it in production
`stet build` writes the server to tmp/main. It needs Postgres 14 or later in `DATABASE_URL`, and a
secret of 16 bytes or more in `ADMIN_TOKEN`. It listens on `HOST` and `PORT`, or 127.0.0.1:8080.

To replace the admin's token, restart every copy of the server with another `ADMIN_TOKEN`. Each copy
goes by its own, so the old token works until the last copy that has it has stopped. Only that
setting signs in as account 1, and `POST /accounts/1/token` gets 409 `admin_token_is_a_setting`.
Other accounts keep their tokens, so after a leak, also replace any that it may have been used to
get.

## Older books
Books that were saved before look-alike names matched have those headings joined at once, and
their terms otherwise stay where their edits put them. These limits apply:
- When an old edit is applied again, to terms that are sent or after any undo, it matches names by
  the new rule. So an old removal of "Moore’s law" then takes "Moore's law" too, and an old move of
  "O’Neil" under "O'Neil" takes both spellings down a level. The write gets no warning, and only the
  report shows it. If that puts the book over a limit, the write is refused. Undo the old edit
  first.
- An undo gets `too_deep` only for a term that would fit if all the edits, that one included, were
  applied again. So undoing the latest edit never does. A term that fits neither way skips each edit
  that would take it past 5 levels. Sending that term again is still refused, until those edits are
  undone. An undo that finds many such terms takes up to twice as long.
- A blank name is still listed, but no new edit can give it. Send its chapter again without it.
- Joining can take a book past 50,000 references. It's still listed, as far as a request's 60 s and
  2 GB allow, and takes any write that doesn't raise the count. With a layout, that's the larger of
  its two counts.

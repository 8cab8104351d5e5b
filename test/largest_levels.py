#!/usr/bin/env python3
"""Lists the largest books with fewer levels, through the built server."""
import sys

sys.dont_write_bytecode = True
from harness import ALL_PAGES, TERMS, add_chapters, call, heading, new_book, timed, with_server


def index_of(terms):
    """Sends the terms to a new book. Returns the editor's token, and the path of its index."""
    eve, account, book = new_book()
    chapters = [terms[start : start + TERMS] for start in range(0, len(terms), TERMS)]
    add_chapters(eve, account, book, range(len(chapters)))
    for number, sent in enumerate(chapters):
        call(eve, "PUT", f"{book}/chapters/{number}/terms", {"terms": sent})
    return eve, f"{book}/index"


def count_references(entries):
    return sum(len(entry["see"]) + len(entry["see_also"]) for entry in entries)


def check_most_terms():
    """It has 20,000 terms and 49,988 references, with five levels of the longest names."""
    eve, index = index_of(
        [{"heading": heading(n), "pages": ALL_PAGES, "is_main": True} for n in range(7_500)]
        + [{"heading": heading("hub"), "see": heading(n)} for n in range(4)]
        + [{"heading": heading(n), "see": heading("hub")} for n in range(7_500, 19_996)]
    )
    for levels in (5, 4):
        entries = timed(f"{levels} levels", eve, "GET", f"{index}?levels={levels}")["entries"]
        assert len(entries) == 1 + (levels - 1) * 19_997 and count_references(entries) == 49_988

    pages = [ALL_PAGES]
    root = {"heading": heading(0)[:1], "pages": pages, "main_pages": pages, "see": [], "see_also": []}
    assert timed("1 level", eve, "GET", f"{index}?levels=1")["entries"] == [root]


def check_redirects():
    """At one level "hub" has only references, so each one to it is redirected to all of those."""
    eve, index = index_of(
        [{"heading": [f"t{n}"], "pages": ALL_PAGES} for n in range(1_000)]
        + [{"heading": ["hub", f"x{n}"], "see": [f"t{n}"]} for n in range(1_000)]
        + [{"heading": [f"s{n}"], "see": ["hub"]} for n in range(999)]
    )
    entries = timed("redirected", eve, "GET", f"{index}?levels=1")["entries"]
    assert count_references(entries) == 1_000_000


def check():
    check_most_terms()
    check_redirects()


with_server(check)

#!/usr/bin/env python3
"""Sends the largest book that the limits allow through each route of the built server.

It has 20,000 terms, each with five levels of the longest names, and half of them references.
EDITS is how many edits it gets, nearly all of which move every term. It then gets a layout of
1,000 chapters and 2,000 cuts, and goes through the routes again.
"""
import os
import sys

sys.dont_write_bytecode = True
from harness import ALL_PAGES, TERMS, add_chapters, call, heading, name, new_book, timed, with_server

EDITS = int(os.environ.get("EDITS", "20"))
CHAPTERS = 10


def term(number):
    if number % 2:
        return {"heading": heading(number), "see": heading(number - 1)}
    return {"heading": heading(number), "pages": ALL_PAGES, "is_main": True}


def chapter_terms(chapter):
    return {"terms": [term(chapter * TERMS + at) for at in range(TERMS)]}


def largest_layout():
    """The chapters with terms come last, and chapter 0 has all of its even pages cut."""
    plans = [{"number": number, "marked": {"first": 1, "last": 900}} for number in range(999, 0, -1)]
    cuts = [{"first": page, "last": page} for page in range(4000, 0, -2)]
    plans.append({"number": 0, "marked": {"first": 1, "last": 4000}, "cut": cuts})
    return {"start_on_odd": True, "chapters": plans}


def check_layout(eve, account, book, top):
    add_chapters(eve, account, book, range(CHAPTERS + 1, 1000))

    # This term has no pages left, so each write has to count the references twice.
    sent = chapter_terms(0)
    sent["terms"][0]["pages"] = {"first": 2, "last": 2}
    call(eve, "PUT", f"{book}/layout", largest_layout())
    timed("laid out: send terms", eve, "PUT", f"{book}/chapters/0/terms", sent)
    timed("laid out: send layout", eve, "PUT", f"{book}/layout", largest_layout())
    assert len(timed("laid out: read layout", eve, "GET", f"{book}/layout")["chapters"]) == 1000

    # Chapter 9 is dropped.
    pages = {"first": 998 * 900 + 1, "last": 998 * 900 + 2000}
    assert timed("laid out: chapters", eve, "GET", f"{book}/chapters")["chapters"][0]["pages"] == pages
    told = timed("laid out: report", eve, "GET", f"{book}/report")["terms"]
    assert [each["status"] for each in told[:3]] == ["no_pages_left", "leads_nowhere", "listed"]
    assert told[2]["pages"] == pages
    entries = timed("laid out: index", eve, "GET", f"{book}/index")["entries"]
    assert len(entries) == 1 + 4 * ((CHAPTERS - 1) * TERMS - 2)

    respell = {"action": "merge", "heading": top, "into": [top[0].upper()]}
    made = timed("laid out: respell", eve, "POST", f"{book}/edits", respell)["id"]
    timed("laid out: undo", eve, "DELETE", f"{book}/edits/{made}")


def check():
    eve, account, book = new_book()
    add_chapters(eve, account, book, range(CHAPTERS + 1))

    # The last two edits that the book has room for are made below.
    call(eve, "PUT", f"{book}/chapters/0/terms", {"terms": [term(n) for n in range(2)]})
    old = [name("root")]
    for number in range(EDITS - 2):
        new = [name(f"renamed {number}")]
        call(eve, "POST", f"{book}/edits", {"action": "merge", "heading": old, "into": new})
        old = new

    for chapter in range(CHAPTERS):
        timed("send terms", eve, "PUT", f"{book}/chapters/{chapter}/terms", chapter_terms(chapter))
    extra = call(eve, "PUT", f"{book}/chapters/{CHAPTERS}/terms", {"terms": [term(0)]}, 409)
    assert extra["code"] == "too_many_terms"
    assert timed("read terms", eve, "GET", f"{book}/chapters/3/terms")["terms"][0] == term(3 * TERMS)

    merge = {"action": "merge", "heading": old, "into": [name("top")]}
    merged = timed("merge", eve, "POST", f"{book}/edits", merge)["id"]
    entries = timed("index", eve, "GET", f"{book}/index")["entries"]
    assert len(entries) == 1 + 4 * CHAPTERS * TERMS and entries[0]["heading"] == [name("top")]
    told = timed("report", eve, "GET", f"{book}/report")["terms"]
    assert [each["status"] for each in told] == ["listed"] * (CHAPTERS * TERMS)

    timed("drop", eve, "POST", f"{book}/edits", {"action": "drop_chapter", "chapter": 9})
    extra = call(eve, "PUT", f"{book}/chapters/{CHAPTERS}/terms", {"terms": [term(0)]}, 409)
    assert extra["code"] == "too_many_terms", "dropped terms still count"
    assert len(timed("list edits", eve, "GET", f"{book}/edits")["edits"]) == EDITS
    timed("undo", eve, "DELETE", f"{book}/edits/{merged}")
    check_layout(eve, account, book, old)


with_server(check)

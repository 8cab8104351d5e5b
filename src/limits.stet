// How large a book and its parts may be. The limits on what one request holds are checked as it's
// read, and quotas.stet checks those on a whole book.
//
// A `where` can't put a constant in its message, so limits.tests holds each such message to its
// limit. A claim that writes a number out does so on purpose, so that a slip here can't change it.

// ## A request

pub const max_name_bytes = 200
pub const max_levels = 5
pub const last_chapter = 999
pub const last_page = 1_000_000
pub const max_chapter_terms = 2_000
pub const max_cuts_and_additions = 2_000

// ## A whole book

pub const max_book_terms = 20_000
pub const max_book_edits = 2_000
pub const max_references = 50_000

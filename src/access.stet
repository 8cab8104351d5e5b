// Who is calling, and which rows they may reach. A statement takes each table from one of these
// functions, so a handler can't forget whose rows they are.

import error
import json { Json }
import keys
import sql { Row }
import server/auth
import server/db { Tx }
import server/http { SignedIn, Staff }
import server/owned
import server/row_ids { Id }
import server/tables
import server/verbs

// ## Callers

// In order of rank, since the library knows a role by its number.
pub type Role = member | staff
pub Role is Json
pub Role is Row

// The first migration adds this account, which is staff.
pub const admin_id = 1

// Who signed in, and with which token. The admin's isn't stored, so it has no hash.
pub type Account { id: Int, token_hash: [u8; 32]? }
  // No account has both kinds of token, or replacing one would leave the other.
  claim (@token_hash is none) == (@id == admin_id)

fn Account.id_text(self) -> Text { "{@id}" }

data TokenOwner is Row { id: Int, role: Role }

// The admin's token is a setting. Every other is stored, as its hash.
pub fn sign_in(request: http.SignInRequest, admin_token: keys.Key) -> auth.SignIn<Account> {
  proof = auth.verify_key("ADMIN_TOKEN", request.bearer(), admin_token) catch e {
    return auth.key_unavailable(e)
  }

  if proof is not none {
    admin = Account { id: admin_id, token_hash: none }
    return auth.by_proof_lookup_with_id(proof, _ => :found(admin, Int(Role.staff)), Account.id_text)
  }

  auth.by_hash_with_id(request.bearer(), token_owner, Account.id_text)
}

fn token_owner(take hash: [u8; 32]) -> auth.LookupResult<Account> {
  claim if succeeds and result is :found(account, _) { account.id != admin_id }

  owner = Accounts.whole().find_by_token<TokenOwner>("token_hash", hash) else return :unknown

  // An older build may have stored one for the admin.
  if owner.id == admin_id { return :unknown }
  :found(Account { id: owner.id, token_hash: hash }, Int(owner.role))
}

type LockedAccount {}
LockedAccount is auth.TenantKind { name = "account" }

// An account's writes take turns with whatever replaces its token.
pub fn lock_account(edit tx: Tx, id: Int) { tx.lock(owned.any_tenant<LockedAccount>("{id}")) }

// Fails with 401 if the token has been replaced since the request began, and otherwise keeps it
// from being replaced until the commit.
pub fn hold_token(edit tx: Tx, account: Account) {
  hash = account.token_hash else return
  lock_account(edit tx, account.id)
  holders = Accounts.whole().any_owner_read<AccountId>("token_hash = {hash}")
  if tx.find<AccountId>(holders, account.id) is none { fail error.new(401, code: "token_replaced") }
}

// A member of staff, with their token held.
pub check Staffer { staff: Staff<Account> }

// The editor of the book in the path, or the author of one of its chapters. Anyone else gets 404.
pub check Reader { pub book_id: Int, account_id: Int, is_editor: Bool }

// The book's editor, with the book locked. Every write to a book holds that lock, so what a handler
// has read of the book is still true when it commits.
pub check Editor { pub reader: Reader }

// The author of the chapter in the path, or the editor acting for them. The book is locked too.
pub check Author { pub reader: Reader, pub chapter: Int }

data InBook { book: Int }
data InChapter { book: Int, number: Int }

pub Staffer is verbs.Caller<Account> {
  checks = ["staff"]
  fn admit(take by: Staff<Account>, _given: (), edit tx: Tx) -> Staffer {
    hold_token(edit tx, by.id)
    Staffer { staff: by }
  }
}

pub Reader is verbs.Caller<Account> {
  checks = ["on the book"]
  may_write = false
  fn admit(take by: SignedIn<Account>, given: InBook, edit tx: Tx) -> Reader {
    find_reader(edit tx, by, given.book)
  }
}

pub Editor is verbs.Caller<Account> {
  checks = ["on the book", "editor"]
  fn admit(take by: SignedIn<Account>, given: InBook, edit tx: Tx) -> Editor {
    claim if succeeds {
      last lock_book(_, _, given.book) returned locked
        and result.reader == locked
        and locked.is_editor
    }

    reader = lock_book(edit tx, by, given.book)
    if not reader.is_editor { fail error.forbidden("only the book's editor may do that") }
    Editor { reader }
  }
}

pub Author is verbs.Caller<Account> {
  checks = ["on the book", "the chapter's author or editor"]
  fn admit(take by: SignedIn<Account>, given: InChapter, edit tx: Tx) -> Author {
    claim if succeeds {
      last lock_book(_, _, given.book) returned locked
        and result.reader == locked
        and Reader.check_own_chapter(locked, _, result.chapter) returned _
    }

    reader = lock_book(edit tx, by, given.book)
    reader.check_own_chapter(edit tx, given.number)
    Author { reader, chapter: given.number }
  }
}

pub fn Reader.check_own_chapter(self, edit tx: Tx, number: Int) {
  author_id =
    error.found(tx.one<Int>("select author_id from {@chapters()} where number = {number}"))
  if not @is_editor and author_id != @account_id {
    fail error.forbidden("that's another author's chapter")
  }
}

data EditedBy is Row { id: Int, editor_id: Int }

fn find_reader(edit tx: Tx, user: SignedIn<Account>, book_id: Int) -> Reader {
  book = error.found(tx.find<EditedBy>(own_books(user), book_id))
  account_id = user.id.id
  Reader { book_id, account_id, is_editor: book.editor_id == account_id }
}

type LockedBook {}
LockedBook is auth.TenantKind { name = "book" }

// A stranger is refused before they can take the lock. The caller is looked up again after the
// wait, since their chapter may have been given away during it, or their token replaced. This can't
// lock the book's row, because a caller is also admitted ahead of a large body, in a transaction
// that only reads.
fn lock_book(edit tx: Tx, user: SignedIn<Account>, book_id: Int) -> Reader {
  claim if succeeds {
    Tx.lock returned _ and last find_reader(_, _, book_id) returned found and result == found
  }

  claim after Tx.lock(_, _) returned _ { find_reader called or fails }

  reader = find_reader(edit tx, user, book_id)
  tx.lock(owned.any_tenant<LockedBook>("{reader.book_id}"))
  hold_token(edit tx, user.id)
  find_reader(edit tx, user, book_id)
}

// ## Tables

pub type Accounts {}

Accounts is tables.OfMember {
  name = "account"
  member_column = "id"
}

pub type Books {}
Books is tables.Shared { name = "book" }

// This allows an `Id<Books>`, which a change needs if it replies with a book's title.
pub Books is row_ids.Table {
  Key = Int
  fn column() -> row_ids.Column { Books.whole().ids_in("id") }
}

pub type Chapters {}

Chapters is tables.Shared {
  name = "chapter"
  fixed = ["book_id"]
}

pub type Terms {}

Terms is tables.Shared {
  name = "term"
  fixed = ["book_id"]
}

pub type Edits {}

Edits is tables.Shared {
  name = "edit"
  fixed = ["book_id"]
}

pub type Layouts {}

Layouts is tables.Shared {
  name = "layout"
  fixed = ["book_id"]
}

data AccountId is Row { id: Int }

pub fn has_account(edit tx: Tx, id: Int) -> Bool {
  tx.find<AccountId>(Accounts.whole().any_owner_read<AccountId>("true"), id) is not none
}

pub fn accounts_for_staff(staffer: Staffer) -> sql.Writable<Accounts, sql.Everyone> {
  Accounts.whole().for_staff(staffer.staff)
}

pub fn books_for_staff(_: Staffer) -> sql.Writable<Books, sql.Everyone> { Books.rows() }

// The books that the caller edits, or has a chapter in.
pub fn own_books(user: SignedIn<Account>) -> sql.Rows<Books> {
  me = user.id.id
  written = Chapters.rows().where("author_id = {me}")
  Books.rows().where_any(["editor_id = {me}", "id in (select book_id from {written})"]).read_only()
}

pub fn Reader.chapters(self) -> sql.Rows<Chapters> {
  Chapters.rows().where("book_id = {@book_id}").read_only()
}

pub fn Editor.chapters(self) -> sql.Writable<Chapters, sql.Everyone> {
  Chapters.rows().restrict_to("book_id = {@reader.book_id}")
}

pub fn Reader.terms(self) -> sql.Rows<Terms> {
  Terms.rows().where("book_id = {@book_id}").read_only()
}

// The chapters that the caller answers for, which for the editor is all of them.
pub fn Reader.own_chapters(self) -> sql.Rows<Chapters> {
  if @is_editor { @chapters() } else { @chapters().where("author_id = {@account_id}") }
}

pub fn Author.terms(self) -> sql.Writable<Terms, sql.Everyone> {
  Terms.rows().restrict_to("book_id = {@reader.book_id} and chapter = {@chapter}")
}

pub fn Editor.terms(self) -> sql.Writable<Terms, sql.Everyone> {
  Terms.rows().restrict_to("book_id = {@reader.book_id}")
}

pub fn Reader.edits(self) -> sql.Rows<Edits> {
  Edits.rows().where("book_id = {@book_id}").read_only()
}

pub fn Editor.edits(self) -> sql.Writable<Edits, sql.Everyone> {
  Edits.rows().restrict_to("book_id = {@reader.book_id}")
}

pub fn Reader.layouts(self) -> sql.Rows<Layouts> {
  Layouts.rows().where("book_id = {@book_id}").read_only()
}

pub fn Editor.layouts(self) -> sql.Writable<Layouts, sql.Everyone> {
  Layouts.rows().restrict_to("book_id = {@reader.book_id}")
}

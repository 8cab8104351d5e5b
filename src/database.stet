// The tables.
import server/db
import server/idempotency_sql

pub type Migrations {}

// At startup the server runs any of these that it hasn't run before. To change a table, add a step
// at the end, and never edit one that has run.
pub Migrations is db.Schema {
  steps = [
    // Another app has another id, so neither starts on the other's database. Only change it if you
    // copy this project to begin a new app.
    db.app_id("5f05e8197b1a1d87"),
    idempotency_sql.create_table,
    db.step(
      "create_account",
      """
        create table account (
          id bigserial primary key,
          name text not null,
          role text not null,
          token_hash bytea unique);
        insert into account (name, role) values ('admin', 'staff')
        """,
    ),
    db.step(
      "create_book",
      """
        create table book (
          id bigserial primary key,
          title text not null,
          editor_id bigint not null references account);
        create index book_by_editor on book (editor_id, id)
        """,
    ),
    db.step(
      "create_chapter",
      """
        create table chapter (
          book_id bigint not null references book,
          number integer not null,
          title text not null,
          author_id bigint not null references account,
          primary key (book_id, number));
        create index chapter_by_author on chapter (author_id, book_id)
        """,
    ),
    db.step(
      "create_term",
      """
        create table term (
          book_id bigint not null,
          chapter integer not null,
          position integer not null,
          heading text[] not null,
          first_page integer,
          last_page integer,
          is_main boolean not null,
          see text[],
          see_also text[],
          primary key (book_id, chapter, position),
          foreign key (book_id, chapter) references chapter,
          constraint one_kind check (num_nonnulls(first_page, see, see_also) = 1),
          constraint whole_range check ((first_page is null) = (last_page is null)),
          constraint pages_in_order check (1 <= first_page and first_page <= last_page),
          constraint main_has_pages check (first_page is not null or not is_main))
        """,
    ),
    db.step(
      "create_edit",
      """
        create table edit (
          id bigserial primary key,
          book_id bigint not null references book,
          details jsonb not null);
        create index edit_by_book on edit (book_id, id);
        alter table term
          add placed_heading text[],
          add placed_target text[],
          add was_merged boolean not null default false,
          add was_moved boolean not null default false;
        update term set placed_heading = heading, placed_target = coalesce(see, see_also);
        alter table term
          alter placed_heading set not null,
          add constraint target_or_pages check ((placed_target is null) <> (first_page is null))
        """,
    ),
    db.step("add_term_withdrawal", "alter table term add withdrawal text"),
    // The names of older terms all count as their authors', so no index changes.
    db.step("add_name_ranks", "alter table term add name_ranks integer[] not null default '\{}'"),
    db.step(
      "create_layout",
      "create table layout (book_id bigint primary key references book, details jsonb not null)",
    ),
  ]
}

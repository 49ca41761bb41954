// The tables.
import server/api_keys_sql
import server/db
import server/idempotency_sql
import server/members_sql
import server/session_sql

pub const accounts: members_sql.Accounts = members_sql.Accounts {}

pub type Migrations {}

// At startup the server runs any of these that it hasn't run before. To change a table, add a step
// at the end, and never edit one that has run.
pub Migrations is db.Schema {
  steps = [
    db.app_id("341fcabe23ceaca4"),
    idempotency_sql.create_table,
    members_sql.create_table,
    session_sql.create_table,
    db.step(
      "create_deed",
      """
        create table deed (
          id bigserial primary key,
          book text not null,
          book_key text collate "C" not null,
          page bigint not null check (page >= 1),
          entered_by text not null references st_member);
        create index deed_by_book on deed (book_key, page, id);
        create table course (
          deed_id bigint not null references deed on delete cascade,
          number bigint not null check (number >= 1),
          call text not null,
          azimuth bigint not null check (azimuth >= 0 and azimuth < 1296000),
          distance bigint not null check (distance >= 0),
          primary key (deed_id, number))
        """,
    ),
    db.step(
      "create_search",
      """
        create table search (
          id bigserial primary key,
          owner_id text not null references st_member,
          name text not null,
          azimuth_from bigint not null check (azimuth_from >= 0 and azimuth_from < 1296000),
          azimuth_to bigint not null check (azimuth_to >= 0 and azimuth_to < 1296000),
          distance_min bigint not null check (distance_min >= 0),
          distance_max bigint not null check (distance_max >= distance_min),
          direction text not null check (direction in ('as_written', 'reversed', 'either')));
        create index search_by_owner on search (owner_id, id)
        """,
    ),
    db.step(
      "index_courses",
      """
        create index course_by_azimuth on course (azimuth, distance);
        create index course_by_distance on course (distance, azimuth)
        """,
    ),
    api_keys_sql.create_table,
    // Ids from a sequence showed how many searches others had saved. A new one is 48 random bits,
    // which any reader of JSON keeps exactly. Older searches tie on `saved_at`, and keep their ids.
    db.step(
      "randomize_search_ids",
      """
        alter table search
          alter column id set default ('x' || right(gen_random_uuid()::text, 12))::bit(48)::bigint,
          add column saved_at timestamptz not null default now();
        drop sequence search_id_seq;
        drop index search_by_owner;
        create index search_by_owner on search (owner_id, saved_at, id)
        """,
    ).ignorable(),
    // Older keys kept no-break spaces, and Unicode's other ones.
    db.step(
      "tidy_spaces_in_book_keys",
      """
        update deed
        set book_key = btrim(regexp_replace(
          book_key, '[ \\v\\u0085\\u00a0\\u1680\\u2000-\\u200a\\u2028\\u2029\\u202f\\u205f\\u3000]+', ' ', 'g'))
        where book_key ~ '[^ -~]'
        """,
    ).ignorable(),
    // Only a pasted deed has an opening and wordings.
    db.step("add_deed_opening", "alter table deed add column opening text"),
    db.step(
      "add_course_wording",
      """
        alter table course
          add column wording text,
          add column is_typed boolean not null default false,
          alter column call drop not null,
          alter column azimuth drop not null,
          alter column distance drop not null,
          add constraint read_or_unread check (
            num_nulls(call, azimuth, distance) = 0
            or (num_nulls(call, azimuth, distance) = 3 and wording is not null and not is_typed)
          ) not valid
        """,
    ),
    db.step("validate_read_or_unread", "alter table course validate constraint read_or_unread"),
    db.step(
      "index_unread_courses",
      "create index concurrently if not exists course_unread on course (deed_id) where call is null",
    ),
  ]
}

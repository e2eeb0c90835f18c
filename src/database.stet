// The tables, and the rules that the database itself keeps.
import server/db
import server/db_rules
import server/idempotency_sql

pub type Migrations {}

// At startup the server runs any of these that it hasn't run before. To change a table, add a step
// at the end, and never edit one that has run.
pub Migrations is db.Schema {
  steps = [
    // Another app has another id, so neither starts on the other's database.
    db.app_id("1acae58bfd20d861"),
    idempotency_sql.create_table,
    db.step(
      "create_account",
      """
        create table account (
          id bigserial primary key,
          name text not null,
          token_hash bytea unique)
        """,
    ),
    // A member's row is never deleted, since the project's history refers to it. Someone who has
    // left has no roles.
    db.step(
      "create_project",
      """
        create table project (id bigserial primary key, name text not null);
        create table member (
          project_id bigint not null references project,
          account_id bigint not null references account,
          manager boolean not null,
          drafter boolean not null,
          checker boolean not null,
          recipient boolean not null,
          primary key (project_id, account_id));
        create index member_by_account on member (account_id, project_id)
        """,
    ),
    db.step(
      "create_sheet",
      """
        create table sheet (
          id bigserial primary key,
          project_id bigint not null references project,
          number text not null,
          title text not null,
          unique (project_id, id),
          unique (project_id, number))
        """,
    ),

    // This is dropped below, once a transmittal has its own copy of each number and title.
    db_rules.on_update("sheet_is_final", "sheet", "false"),
    // `sequence` counts a sheet's revisions from 1, and is what "earlier" means. Times come from
    // clock_timestamp(), since now() is from before the wait for the project's lock.
    db.step(
      "create_revision",
      """
        create table revision (
          id bigserial primary key,
          project_id bigint not null,
          sheet_id bigint not null,
          sequence bigint not null,
          label text not null,
          description text not null,
          file_location text not null,
          file_sha256 text not null,
          author_id bigint not null,
          registered_at timestamptz not null default clock_timestamp(),
          unique (project_id, id),
          unique (project_id, sheet_id, sequence),
          unique (project_id, sheet_id, label),
          foreign key (project_id, sheet_id) references sheet (project_id, id),
          foreign key (project_id, author_id) references member)
        """,
    ),
    db_rules.on_update("revision_is_final", "revision", "false"),
    db_rules.on_delete("revision_is_kept", "revision", "false"),
    db.step(
      "create_revision_check",
      """
        create table revision_check (
          project_id bigint not null,
          revision_id bigint not null,
          verdict text not null check (verdict in ('approved', 'rejected')),
          comment text not null,
          checker_id bigint not null,
          checked_at timestamptz not null default clock_timestamp(),
          primary key (project_id, revision_id),
          foreign key (project_id, revision_id) references revision (project_id, id),
          foreign key (project_id, checker_id) references member)
        """,
    ),
    db_rules.on_insert(
      "check_is_independent",
      "revision_check",
      "new.checker_id <> (select author_id from revision where id = new.revision_id)",
    ),
    db_rules.on_update("check_is_final", "revision_check", "false"),
    db_rules.on_delete("check_is_kept", "revision_check", "false"),
    db.step(
      "create_transmittal",
      """
        create table transmittal (
          id bigserial primary key,
          project_id bigint not null,
          number bigint not null,
          subject text not null,
          note text not null,
          item_count bigint not null check (item_count > 0),
          recipient_count bigint not null check (recipient_count > 0),
          issued_by bigint not null,
          issued_at timestamptz not null default clock_timestamp(),
          unique (project_id, id),
          unique (project_id, number),
          foreign key (project_id, issued_by) references member);
        alter table revision add unique (project_id, sheet_id, id);
        create table item (
          project_id bigint not null,
          transmittal_id bigint not null,
          sheet_id bigint not null,
          revision_id bigint not null,
          primary key (project_id, transmittal_id, sheet_id),
          foreign key (project_id, transmittal_id) references transmittal (project_id, id),
          foreign key (project_id, sheet_id, revision_id)
            references revision (project_id, sheet_id, id));
        create index item_by_revision on item (project_id, revision_id, transmittal_id);
        create table delivery (
          project_id bigint not null,
          transmittal_id bigint not null,
          recipient_id bigint not null,
          primary key (project_id, transmittal_id, recipient_id),
          foreign key (project_id, transmittal_id) references transmittal (project_id, id),
          foreign key (project_id, recipient_id) references member);
        create index delivery_by_recipient on delivery (project_id, recipient_id, transmittal_id)
        """,
    ),
    db_rules.on_insert(
      "item_is_current",
      "item",
      """
        new.revision_id = (
          select revision.id from revision
          join revision_check on revision_check.project_id = revision.project_id
            and revision_check.revision_id = revision.id
          where revision.project_id = new.project_id and revision.sheet_id = new.sheet_id
            and revision_check.verdict = 'approved'
          order by revision.sequence desc limit 1)
        """,
    ),

    // No row of a transmittal can be changed or removed, and its counts leave no room to add one.
    db_rules.on_update("transmittal_is_final", "transmittal", "false"),
    db_rules.on_delete("transmittal_is_kept", "transmittal", "false"),
    db_rules.on_update("item_is_final", "item", "false"),
    db_rules.on_delete("item_is_kept", "item", "false"),
    db_rules.on_update("delivery_is_final", "delivery", "false"),
    db_rules.on_delete("delivery_is_kept", "delivery", "false"),
    db_rules.always(
      "transmittal_is_whole",
      "transmittal",
      """
        item_count = (
          select count(*) from item
          where project_id = transmittal.project_id and transmittal_id = transmittal.id)
        and recipient_count = (
          select count(*) from delivery
          where project_id = transmittal.project_id and transmittal_id = transmittal.id)
        """,
    ),
    db_rules.on_update("account_keeps_its_name", "account", "new.name = old.name"),

    // Each is added under its project's lock, so a project's ids are in the order of its commits.
    db.step(
      "create_acknowledgment",
      """
        create table acknowledgment (
          id bigserial primary key,
          project_id bigint not null,
          transmittal_id bigint not null,
          recipient_id bigint not null,
          acknowledged_at timestamptz not null default clock_timestamp(),
          unique (project_id, transmittal_id, recipient_id),
          foreign key (project_id, transmittal_id, recipient_id) references delivery);
        create index acknowledgment_by_recipient on acknowledgment (project_id, recipient_id, id)
        """,
    ),
    db_rules.on_update("acknowledgment_is_final", "acknowledgment", "false"),
    db_rules.on_delete("acknowledgment_is_kept", "acknowledgment", "false"),

    // A foreign key lets one statement remove a row and add another under its id, which would
    // change what an issued transmittal shows.
    db_rules.on_delete("sheet_is_kept", "sheet", "false").ignorable(),
    db_rules.on_delete("account_is_kept", "account", "false").ignorable(),
    db_rules.on_update("account_keeps_its_id", "account", "new.id = old.id").ignorable(),

    // Postgres may choose either index to find one acknowledgment, so each has to have its whole
    // key.
    db.step(
      "index_acknowledgment_by_delivery",
      """
        create index concurrently if not exists acknowledgment_by_delivery
          on acknowledgment (project_id, recipient_id, transmittal_id)
        """,
    ),
    db.step(
      "drop_acknowledgment_by_recipient",
      "drop index concurrently if exists acknowledgment_by_recipient",
    ).ignorable(),

    // With check_is_independent, this covers all of a revision's writers. It's only about new
    // checks, so those that were recorded before it stand.
    db_rules.on_insert(
      "check_is_not_by_an_earlier_author",
      "revision_check",
      """
        not exists (
          select 1 from revision checked
          join revision earlier on earlier.project_id = checked.project_id
            and earlier.sheet_id = checked.sheet_id and earlier.file_sha256 = checked.file_sha256
          where checked.project_id = new.project_id and checked.id = new.revision_id
            and earlier.sequence < checked.sequence and earlier.author_id = new.checker_id)
        """,
    ).ignorable(),

    // A stop names the latest transmittal that had sent that person the sheet, and holds while
    // that's still the latest. So the next one ends it, even if an older build issues that.
    db.step(
      "create_stop",
      """
        create table stop (
          project_id bigint not null,
          recipient_id bigint not null,
          sheet_id bigint not null,
          transmittal_id bigint not null,
          stopped_by bigint not null,
          stopped_at timestamptz not null default clock_timestamp(),
          primary key (project_id, recipient_id, sheet_id, transmittal_id),
          foreign key (project_id, transmittal_id, recipient_id) references delivery,
          foreign key (project_id, transmittal_id, sheet_id) references item,
          foreign key (project_id, stopped_by) references member)
        """,
    ).ignorable(),

    // An item keeps the number and title that its sheet had when it went out. The database copies
    // them, so they're right whichever program issues it. No sheet has changed before this step, so
    // old items take the present ones. item_is_final would refuse that, so it's off for that one
    // statement, while the table is locked.
    db.step(
      "add_item_sheet_names",
      """
        alter table item add column sheet_number text, add column sheet_title text;
        alter table item disable trigger user;
        update item set sheet_number = sheet.number, sheet_title = sheet.title
        from sheet where sheet.id = item.sheet_id;
        alter table item enable trigger user;
        alter table item alter sheet_number set not null, alter sheet_title set not null;
        create function copy_sheet_names() returns trigger language plpgsql as $$
          begin
            select number, title into new.sheet_number, new.sheet_title
            from sheet where id = new.sheet_id;
            return new;
          end $$;
        create trigger copy_sheet_names before insert on item
          for each row execute function copy_sheet_names()
        """,
    ).ignorable(),

    // Now a sheet's number and title can be corrected. An older build would show the corrections on
    // transmittals that were already issued, so it mustn't start.
    db_rules.on_update(
      "sheet_keeps_its_id",
      "sheet",
      "new.id = old.id and new.project_id = old.project_id",
    ).ignorable(),
    db_rules.drop("sheet_is_final").block_rollback(),

    // A trigger looks for its tables on the writer's search path, unless it has its own. That has
    // to name pg_temp, which otherwise comes first. The library does the same for its rules.
    db.step(
      "pin_copy_sheet_names_path",
      """
        do $$ begin
          execute format('alter function copy_sheet_names() set search_path = %s, pg_temp',
            (select relnamespace::regnamespace from pg_class where oid = 'sheet'::regclass));
        end $$
        """,
    ).ignorable(),

    // This is item_is_current, but looks each check up by its key, as planning.stet explains.
    db_rules.on_insert(
      "item_is_latest_approved",
      "item",
      """
        new.revision_id = (
          select revision.id from revision
          where revision.project_id = new.project_id and revision.sheet_id = new.sheet_id
            and 'approved' = (
              select verdict from revision_check
              where revision_check.project_id = new.project_id
                and revision_check.revision_id = revision.id)
          order by revision.sequence desc limit 1)
        """,
    ).ignorable(),
    db_rules.drop("item_is_current").ignorable(),

    // planning.stet says why. The setting only applies once statistics are gathered, so those that
    // exist are gathered again.
    db.step(
      "expect_large_projects",
      """
        do $$ declare name regclass; begin
          foreach name in array array['member', 'sheet', 'revision', 'revision_check',
            'transmittal', 'item', 'delivery', 'acknowledgment', 'stop']
          loop
            execute format('alter table %s alter project_id set (n_distinct = -0.0001)', name);
            if (select reltuples > 0 from pg_class where oid = name) then
              execute format('analyze %s (project_id)', name);
            end if;
          end loop;
        end $$
        """,
    ).ignorable(),
  ]
}

// The tables.
import server/db
import server/db_rules
import server/idempotency_sql

pub type Migrations {}

// At startup the server runs any of these that it hasn't run before. To change a table, add a step
// at the end, and never edit one that has run.
pub Migrations is db.Schema {
  steps = [
    // Another app has another id, so neither starts on the other's database. Only change it if you
    // copy this project to begin a new app.
    db.app_id("4f4eb79185a6dd6f"),
    idempotency_sql.create_table,
    db.step(
      "create_account",
      """
        create table account (
          id bigserial primary key,
          name text not null,
          role text not null,
          token_hash bytea unique);
        insert into account (name, role) values ('admin', 'admin')
        """,
    ),
    db.step(
      "create_bridge",
      """
        create table bridge (
          id bigserial primary key,
          name text not null unique,
          units text not null)
        """,
    ),
    db.step(
      "create_upload",
      """
        create table upload (
          id bigserial primary key,
          bridge_id bigint not null references bridge,
          kind text not null check (kind in ('combinations', 'capacities', 'forces')),
          size bigint not null,
          uploaded_by bigint not null references account,
          uploaded_at timestamptz not null default now(),
          unique (bridge_id, id));
        create table combination_set (
          upload_id bigint primary key references upload,
          written jsonb not null)
        """,
    ),
    db.step(
      "create_capacity_and_force",
      """
        create table capacity (
          upload_id bigint not null references upload,
          line bigint not null,
          member text not null,
          position numeric(12, 3) not null,
          effect text not null,
          positive numeric(12, 3) not null check (positive > 0),
          negative numeric(12, 3) not null check (negative > 0),
          primary key (upload_id, member, position, effect));
        create table force (
          upload_id bigint not null references upload,
          line bigint not null,
          member text not null,
          position numeric(12, 3) not null,
          effect text not null,
          load text not null,
          force numeric(12, 3) not null,
          primary key (upload_id, member, position, effect, load))
        """,
    ),
    db.step(
      "create_revision",
      """
        create table revision (
          bridge_id bigint not null references bridge,
          number bigint not null,
          note text not null,
          combinations bigint not null,
          capacities bigint not null,
          forces bigint[] not null,
          unused_loads text[] not null,
          failing bigint not null,
          incomplete bigint not null,
          passing bigint not null,
          incomplete_points bigint not null,
          created_by bigint not null references account,
          created_at timestamptz not null default now(),
          primary key (bridge_id, number),
          foreign key (bridge_id, combinations) references upload (bridge_id, id),
          foreign key (bridge_id, capacities) references upload (bridge_id, id));
        create table member_result (
          bridge_id bigint not null,
          revision bigint not null,
          name text not null,
          rank bigint not null,
          result jsonb not null,
          primary key (bridge_id, revision, name),
          foreign key (bridge_id, revision) references revision)
        """,
    ),
    db.step(
      "create_sign_off",
      """
        create table sign_off (
          bridge_id bigint not null,
          revision bigint not null,
          signed_by bigint not null references account,
          comment text not null,
          signed_at timestamptz not null default now(),
          primary key (bridge_id, revision),
          foreign key (bridge_id, revision) references revision)
        """,
    ),
    db_rules.on_insert(
      "sign_off_is_independent_and_complete",
      "sign_off",
      """
        exists (
          select 1 from revision r
          where r.bridge_id = new.bridge_id and r.number = new.revision
            and r.created_by <> new.signed_by and r.incomplete_points = 0)
        """,
    ),

    // What a checker has signed rests on these rows, so none of them is ever changed or removed.
    db_rules.on_update("bridge_never_changes", "bridge", "false"),
    db_rules.on_delete("bridge_is_kept", "bridge", "false"),
    db_rules.on_update("upload_never_changes", "upload", "false"),
    db_rules.on_delete("upload_is_kept", "upload", "false"),
    db_rules.on_update("combination_set_never_changes", "combination_set", "false"),
    db_rules.on_delete("combination_set_is_kept", "combination_set", "false"),
    db_rules.on_update("capacity_never_changes", "capacity", "false"),
    db_rules.on_delete("capacity_is_kept", "capacity", "false"),
    db_rules.on_update("force_never_changes", "force", "false"),
    db_rules.on_delete("force_is_kept", "force", "false"),
    db_rules.on_update("revision_never_changes", "revision", "false"),
    db_rules.on_delete("revision_is_kept", "revision", "false"),
    db_rules.on_update("member_result_never_changes", "member_result", "false"),
    db_rules.on_delete("member_result_is_kept", "member_result", "false"),
    db_rules.on_update("sign_off_never_changes", "sign_off", "false"),
    db_rules.on_delete("sign_off_is_kept", "sign_off", "false"),

    // Nor can they be added to. An upload has as many rows as it says when it's committed, and rows
    // may only come in that same transaction, whose id is the upload's `xmin`. Saying so by
    // db_rules runs a trigger for each row, which makes the largest upload take two thirds longer.
    db.step(
      "upload_is_saved_whole",
      """
        create function refuse_wrong_size() returns trigger language plpgsql as $$
        begin
          if (select count(*) from force where upload_id = new.id)
              <> (case when new.kind = 'forces' then new.size else 0 end)
            or (select count(*) from capacity where upload_id = new.id)
              <> (case when new.kind = 'capacities' then new.size else 0 end)
          then
            raise check_violation using constraint = tg_name;
          end if;
          return null;
        end $$;
        create constraint trigger upload_has_its_rows after insert on upload
          initially deferred for each row execute function refuse_wrong_size();

        create function refuse_later_rows() returns trigger language plpgsql as $$
        begin
          if exists (
            select 1 from (select distinct upload_id from added) a
            where (select xmin from upload where id = a.upload_id)
              is distinct from pg_current_xact_id()::xid)
          then
            raise check_violation using constraint = tg_name;
          end if;
          return null;
        end $$;
        create trigger upload_takes_no_later_rows after insert on force
          referencing new table as added for each statement execute function refuse_later_rows();
        create trigger upload_takes_no_later_rows after insert on capacity
          referencing new table as added for each statement execute function refuse_later_rows()
        """,
    ),
    db_rules.always(
      "upload_has_its_combinations",
      "upload",
      """
        (select count(*) from combination_set where upload_id = upload.id)
          = case when kind = 'combinations' then 1 else 0 end
        """,
    ),

    // A revision's counts never change, so this also keeps a member from being added to it later.
    db_rules.always(
      "revision_counts_its_members",
      "revision",
      """
        (select count(*) = revision.failing + revision.incomplete + revision.passing
            and count(*) filter (where m.result ->> 'status' = 'failing') = revision.failing
            and count(*) filter (where m.result ->> 'status' = 'incomplete') = revision.incomplete
            and count(*) filter (where m.result ->> 'status' = 'passing') = revision.passing
            and sum((m.result ->> 'incomplete_points')::bigint) = revision.incomplete_points
          from member_result m
          where m.bridge_id = revision.bridge_id and m.revision = revision.number)
        """,
    ),

    // A list can't have a foreign key, and without this a revision could name a future upload. As
    // one of db_rules, it would make all uploads and revisions take turns.
    db.step(
      "revision_names_its_uploads",
      """
        create function refuse_wrong_uploads() returns trigger language plpgsql as $$
        begin
          if (select kind from upload where id = new.combinations) = 'combinations'
            and (select kind from upload where id = new.capacities) = 'capacities'
            and cardinality(new.forces) > 0
            and cardinality(new.forces) = (
              select count(*) from upload
              where id = any(new.forces) and bridge_id = new.bridge_id and kind = 'forces')
          then
            return null;
          end if;
          raise check_violation using constraint = tg_name;
        end $$;
        create trigger revision_names_its_uploads after insert on revision
          for each row execute function refuse_wrong_uploads()
        """,
    ),

    // A signature shows its checker's name. Only analysts upload, so with one role for good a
    // checker can't have made any part of what they sign.
    db_rules.on_update(
      "account_keeps_its_name_and_role",
      "account",
      "new.name = old.name and new.role = old.role",
    ),
    db_rules.on_insert(
      "sign_off_is_by_a_checker",
      "sign_off",
      "exists (select 1 from account a where a.id = new.signed_by and a.role = 'checker')",
    ),

    // The first admin's token is a setting, and changing that has to end their access.
    db.step("end_first_admins_stored_token", "update account set token_hash = null where id = 1"),
    db_rules.always("first_admin_has_no_stored_token", "account", "id <> 1 or token_hash is null"),

    // It's null in a signature from before checkers had to name the unused loads.
    db.step(
      "add_accepted_unused_loads",
      "alter table sign_off add column accepted_unused_loads text[]",
    ),

    // An older build leaves it null, and so can only sign a summary that ignores nothing.
    db_rules.on_insert(
      "sign_off_accepts_the_unused_loads",
      "sign_off",
      """
        exists (
          select 1 from revision r
          where r.bridge_id = new.bridge_id and r.number = new.revision
            and r.unused_loads = coalesce(new.accepted_unused_loads, array[]::text[]))
        """,
    ),
  ]
}

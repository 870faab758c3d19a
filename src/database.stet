// The tables, and the rules that the database checks before each commit.
import server/db
import server/db_rules
import server/idempotency_sql

pub type Migrations {}

// At startup the server runs any of these that it hasn't run before. To change a table, add a step
// at the end, and never edit one that has run.
pub Migrations is db.Schema {
  steps = [
    db.app_id("7ae502129212a50e"),
    idempotency_sql.create_table,
    db.step(
      "create_office",
      "create table office (id bigserial primary key, name text not null unique)",
    ),
    db.step(
      "create_account",
      """
        create table account (
          id bigserial primary key,
          name text not null,
          role text not null check (role in ('panel_member', 'recruiter', 'coordinator')),
          office_id bigint references office,
          token_hash bytea unique,
          check ((role = 'recruiter') = (office_id is not null)));
        insert into account (name, role) values ('admin', 'coordinator')
        """,
    ),
    db.step(
      "create_step",
      "create table step (name text primary key, is_required_check boolean not null)",
    ),
    db.step(
      "create_vacancy",
      """
        create table vacancy (
          id bigserial primary key,
          office_id bigint not null references office,
          title text not null,
          openings bigint not null check (openings >= 1),
          steps jsonb not null,
          state text not null default 'open' check (state in ('open', 'cancelled', 'merged')),
          merged_into bigint references vacancy check (merged_into <> id),
          check ((state = 'merged') = (merged_into is not null)));
        create index vacancy_by_office on vacancy (office_id, id)
        """,
    ),
    db.step(
      "create_application",
      """
        create table application (
          id bigserial primary key,
          vacancy_id bigint not null references vacancy,
          name text not null,
          contact text not null,
          is_withdrawn boolean not null default false,
          constraint one_application_per_vacancy unique (contact, vacancy_id));
        create index application_by_vacancy on application (vacancy_id, id)
        """,
    ),
    db.step(
      "create_assessment",
      """
        create table assessment (
          id bigserial primary key,
          application_id bigint not null references application,
          taken_for bigint not null references vacancy,
          step text not null references step,
          outcome text not null check (outcome in ('passed', 'failed')),
          notes text not null,
          assessor_id bigint not null references account,
          recorded_at timestamptz not null default now(),
          voided_by bigint references account);
        create index assessment_by_application on assessment (application_id)
        """,
    ),
    db.step(
      "create_assignment",
      """
        create table assignment (
          application_id bigint not null references application,
          member_id bigint not null references account,
          primary key (application_id, member_id));
        create index assignment_by_member on assignment (member_id, application_id)
        """,
    ),
    db.step(
      "create_offer",
      """
        create table offer (
          id bigserial primary key,
          application_id bigint not null references application,
          status text not null default 'outstanding'
            check (status in ('outstanding', 'accepted', 'declined', 'withdrawn')),
          made_at timestamptz not null default now());
        create index offer_by_application on offer (application_id);
        create unique index one_live_offer on offer (application_id)
          where status in ('outstanding', 'accepted')
        """,
    ),

    // The handlers refuse all of this first. These catch a route, or another program, that doesn't.
    // The two about offers are replaced further down, by their _v2.
    db_rules.always(
      "offers_fit_openings",
      "vacancy",
      """
        openings >= (
          select count(*) from application join offer on offer.application_id = application.id
          where application.vacancy_id = vacancy.id and offer.status in ('outstanding', 'accepted'))
        """,
    ),
    db_rules.always(
      "no_offer_is_stranded",
      "vacancy",
      """
        state = 'open' or not exists (
          select 1 from application join offer on offer.application_id = application.id
          where application.vacancy_id = vacancy.id and offer.status = 'outstanding')
        """,
    ),
    db_rules.always(
      "merge_leaves_nobody_behind",
      "vacancy",
      "state <> 'merged' or not exists (select 1 from application where vacancy_id = vacancy.id)",
    ),
    db.step(
      "add_assessment_credits",
      "alter table assessment add column credited_as text[] not null default array[]::text[]",
    ),

    // Each required check needs a result that stands, and all of those have to be passes. A merge,
    // a union, a change of steps, a void result or a late failure may set a candidate back, so
    // that's only asked as an offer is made or accepted. With db_rules, every row that a merge
    // moves would pay for it.
    db.step(
      "offer_follows_checks",
      """
        create function offer_follows_checks() returns trigger language plpgsql as $$
        begin
          if new.status is distinct from old.status and exists (
            select 1 from application join vacancy on vacancy.id = application.vacancy_id
              cross join jsonb_array_elements(vacancy.steps) listed
            where application.id = new.application_id and listed ->> 'is_required_check' = 'true'
              and (
                select bool_and(outcome = 'passed') from assessment
                where application_id = application.id and step = listed ->> 'name'
                  and voided_by is null
              ) is not true)
          then
            raise exception 'offer % breaks offer_follows_checks', new.id
              using errcode = 'check_violation', constraint = 'offer_follows_checks';
          end if;
          return null;
        end $$;
        create constraint trigger offer_follows_checks after insert or update of status on offer
          deferrable initially deferred
          for each row when (new.status in ('outstanding', 'accepted'))
          execute function offer_follows_checks()
        """,
    ),

    // Nor can a check be escaped, by dropping it or by merging into a vacancy that lacks it. The
    // first of these is replaced further down, by vacancy_keeps_checks.
    db_rules.on_update("vacancy_keeps_steps", "vacancy", "new.steps @> old.steps"),
    db_rules.always(
      "merge_keeps_checks",
      "vacancy",
      """
        not exists (
          select 1 from vacancy survivor
          where survivor.id = vacancy.merged_into and not survivor.steps @>
            jsonb_path_query_array(vacancy.steps, '$[*] ? (@.is_required_check == true)'))
        """,
    ),

    // Otherwise a merge could meet the rules above by dropping a failure or an offer.
    db_rules.on_delete("results_are_kept", "assessment", "old.voided_by is not null"),
    db_rules.on_delete("offers_are_kept", "offer", "old.status in ('declined', 'withdrawn')"),

    // A rule is checked once for each value that ties a changed row to it. Reaching offers through
    // their applications had a merge count them all again for each one that it moved. So the
    // database keeps a copy of each offer's vacancy, and the rules about offers go by that.
    db.step(
      "key_application_by_vacancy",
      """
        create unique index concurrently if not exists application_in_vacancy
          on application (vacancy_id, id)
        """,
    ),
    db.step(
      "drop_application_by_vacancy",
      "drop index concurrently if exists application_by_vacancy",
    ),
    db.step(
      "add_offer_vacancy",
      """
        alter table offer add column vacancy_id bigint,
          add constraint offer_shares_vacancy foreign key (vacancy_id, application_id)
            references application (vacancy_id, id) match full on update cascade not valid;
        create function copy_offer_vacancy() returns trigger language plpgsql as $$
        begin
          new.vacancy_id := (select vacancy_id from application where id = new.application_id);
          return new;
        end $$;
        create trigger copy_offer_vacancy before insert or update of application_id on offer
          for each row execute function copy_offer_vacancy()
        """,
    ),
    db.step(
      "fill_offer_vacancy",
      """
        update offer
        set vacancy_id = (select vacancy_id from application where id = offer.application_id)
        where vacancy_id is null
        """,
    ),
    db.step("validate_offer_vacancy", "alter table offer validate constraint offer_shares_vacancy"),
    db.step(
      "index_live_offers",
      """
        create index concurrently if not exists live_offer_by_vacancy on offer (vacancy_id)
          where status in ('outstanding', 'accepted')
        """,
    ),
    db_rules.always(
      "offers_fit_openings_v2",
      "vacancy",
      """
        openings >= (
          select count(*) from offer
          where offer.vacancy_id = vacancy.id and offer.status in ('outstanding', 'accepted'))
        """,
    ),
    db_rules.always(
      "no_offer_is_stranded_v2",
      "vacancy",
      """
        state = 'open' or not exists (
          select 1 from offer where offer.vacancy_id = vacancy.id and offer.status = 'outstanding')
        """,
    ),
    db_rules.drop("offers_fit_openings"),
    db_rules.drop("no_offer_is_stranded"),
    db.step(
      "index_vacancy_by_survivor",
      "create index concurrently if not exists vacancy_by_survivor on vacancy (merged_into)",
    ),
    db.step(
      "create_alias",
      """
        create table alias (
          application_id bigint not null,
          position bigint not null,
          vacancy_id bigint not null,
          name text not null,
          contact text not null,
          primary key (application_id, position),
          constraint alias_shares_vacancy foreign key (vacancy_id, application_id)
            references application (vacancy_id, id) on update cascade);
        create index alias_by_contact on alias (contact)
        """,
    ),

    // No index can span two tables, so writers take turns at the vacancy and then look. The setting
    // keeps a connection from holding on to a plan that it made while there were few aliases.
    db.step(
      "contact_has_one_owner",
      """
        create function contact_has_one_owner() returns trigger language plpgsql
        set enable_seqscan = off as $$
        begin
          perform from vacancy where id = new.vacancy_id for no key update;
          if (
            select count(distinct id) filter (where vacancy_id = new.vacancy_id) from (
              select id, vacancy_id from application where contact = new.contact
              union all
              select application_id, vacancy_id from alias where contact = new.contact) owner
            ) > 1
          then
            raise exception 'vacancy % breaks contact_has_one_owner', new.vacancy_id
              using errcode = 'check_violation', constraint = 'contact_has_one_owner';
          end if;
          return null;
        end $$;
        create trigger contact_has_one_owner after insert or update of contact, vacancy_id
          on application for each row execute function contact_has_one_owner();
        create trigger contact_has_one_owner after insert or update
          on alias for each row execute function contact_has_one_owner()
        """,
    ),

    // The kept application may be removed in its turn, so these rows form chains.
    db.step(
      "create_removal",
      "create table removal (removed_id bigint primary key, kept_id bigint not null)",
    ),

    // An open vacancy may drop a step, unless it's a required check.
    db_rules.on_update(
      "vacancy_keeps_checks",
      "vacancy",
      """
        new.steps @> jsonb_path_query_array(old.steps, '$[*] ? (@.is_required_check == true)')
          and (old.state = 'open' or new.steps @> old.steps)
        """,
    ),
    db_rules.drop("vacancy_keeps_steps"),
  ]
}

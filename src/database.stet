// The tables, and the rules that the database checks before each commit.
import server/db
import server/db_rules
import server/idempotency_sql

pub type Migrations {}

// At startup the server runs any of these that it hasn't run before. To change a table, add a step
// at the end, and never edit one that has run.
pub Migrations is db.Schema {
  steps = [
    db.app_id("7ae502129212a50e"),
    idempotency_sql.create_table,
    db.step(
      "create_office",
      "create table office (id bigserial primary key, name text not null unique)",
    ),
    db.step(
      "create_account",
      """
        create table account (
          id bigserial primary key,
          name text not null,
          role text not null check (role in ('panel_member', 'recruiter', 'coordinator')),
          office_id bigint references office,
          token_hash bytea unique,
          check ((role = 'recruiter') = (office_id is not null)));
        insert into account (name, role) values ('admin', 'coordinator')
        """,
    ),
    db.step(
      "create_step",
      "create table step (name text primary key, is_required_check boolean not null)",
    ),
    db.step(
      "create_vacancy",
      """
        create table vacancy (
          id bigserial primary key,
          office_id bigint not null references office,
          title text not null,
          openings bigint not null check (openings >= 1),
          steps jsonb not null,
          state text not null default 'open' check (state in ('open', 'cancelled', 'merged')),
          merged_into bigint references vacancy check (merged_into <> id),
          check ((state = 'merged') = (merged_into is not null)));
        create index vacancy_by_office on vacancy (office_id, id)
        """,
    ),
    db.step(
      "create_application",
      """
        create table application (
          id bigserial primary key,
          vacancy_id bigint not null references vacancy,
          name text not null,
          contact text not null,
          is_withdrawn boolean not null default false,
          constraint one_application_per_vacancy unique (contact, vacancy_id));
        create index application_by_vacancy on application (vacancy_id, id)
        """,
    ),
    db.step(
      "create_assessment",
      """
        create table assessment (
          id bigserial primary key,
          application_id bigint not null references application,
          taken_for bigint not null references vacancy,
          step text not null references step,
          outcome text not null check (outcome in ('passed', 'failed')),
          notes text not null,
          assessor_id bigint not null references account,
          recorded_at timestamptz not null default now(),
          voided_by bigint references account);
        create index assessment_by_application on assessment (application_id)
        """,
    ),
    db.step(
      "create_assignment",
      """
        create table assignment (
          application_id bigint not null references application,
          member_id bigint not null references account,
          primary key (application_id, member_id));
        create index assignment_by_member on assignment (member_id, application_id)
        """,
    ),
    db.step(
      "create_offer",
      """
        create table offer (
          id bigserial primary key,
          application_id bigint not null references application,
          status text not null default 'outstanding'
            check (status in ('outstanding', 'accepted', 'declined', 'withdrawn')),
          made_at timestamptz not null default now());
        create index offer_by_application on offer (application_id);
        create unique index one_live_offer on offer (application_id)
          where status in ('outstanding', 'accepted')
        """,
    ),

    // The handlers refuse all of this first. These catch a route, or another program, that doesn't.
    db_rules.always(
      "offers_fit_openings",
      "vacancy",
      """
        openings >= (
          select count(*) from application join offer on offer.application_id = application.id
          where application.vacancy_id = vacancy.id and offer.status in ('outstanding', 'accepted'))
        """,
    ),
    db_rules.always(
      "no_offer_is_stranded",
      "vacancy",
      """
        state = 'open' or not exists (
          select 1 from application join offer on offer.application_id = application.id
          where application.vacancy_id = vacancy.id and offer.status = 'outstanding')
        """,
    ),
    db_rules.always(
      "merge_leaves_nobody_behind",
      "vacancy",
      "state <> 'merged' or not exists (select 1 from application where vacancy_id = vacancy.id)",
    ),
    db.step(
      "add_assessment_credits",
      "alter table assessment add column credited_as text[] not null default array[]::text[]",
    ),
  ]
}

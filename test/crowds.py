"""What the scripts about large vacancies share: an empty service, SQL that fills it, and counts of the rows read."""
import contextlib
import json
import os

from service import call, running, send, sql

PEOPLE = int(os.environ.get("PEOPLE", 500))

assert sql("select to_regclass('vacancy')") == "", "the database is emptied, so it mustn't be in use"


@contextlib.contextmanager
def new_service():
    sql("set client_min_messages = warning; drop schema public cascade; create schema public")
    with running():
        call("POST", "/offices", {"name": "North"})
        call("POST", "/steps", {"name": "exam", "is_required_check": False})
        yield


# In SQL, what the nth person gives.
EMAIL = "'candidate' || n || '@example.org'"
PHONE = "'+' || 9779800000000 + n"
NEXT_PHONE = f"{PHONE} + 1"


def people(job, count, contact=EMAIL, name="Amina"):
    return f"""
        insert into application (vacancy_id, name, contact)
        select {job}, '{name}', {contact} from generate_series(1, {count}) n;
    """


def aliases(job, contact=PHONE):
    return f"""
        insert into alias (application_id, position, vacancy_id, name, contact)
        select id, 0, vacancy_id, name, {contact}
        from (select *, row_number() over (order by id) as n from application where vacancy_id = {job}) numbered;
    """


def passes(job):
    return f"""
        insert into assessment (application_id, taken_for, step, outcome, notes, assessor_id)
        select id, vacancy_id, 'exam', 'passed', '', 1 from application where vacancy_id = {job};
    """


def panels(job):
    return f"insert into assignment select id, 1 from application where vacancy_id = {job};"


def offers(job, status, last_digits="0-9"):
    return f"""
        insert into offer (application_id, status)
        select id, '{status}' from application where vacancy_id = {job} and contact ~ '[{last_digits}]@';
    """


def merge(source, survivor, openings=1, expected=200):
    status, text = send("POST", "/merges", {"source_id": source, "survivor_id": survivor, "openings": openings})
    assert status == expected, text[:200]
    return json.loads(text)


def competition(job=None):
    """Yields each item of the list, following `next`."""
    path, after = "/competition?" + (f"vacancy_id={job}&" if job else ""), ""
    while after is not None:
        page = call("GET", f"{path}after={after}")
        yield from page["items"]
        after = page.get("next")


TABLES = ["vacancy", "application", "assessment", "offer", "assignment", "alias", "removal"]


def analyze():
    sql(f"analyze {', '.join(TABLES)}")


def freeze_statistics():
    sql("".join(f"alter table {table} set (autovacuum_enabled = false);" for table in TABLES))


def use_routes(job):
    """A connection may keep the plan of a statement that it has run a few times."""
    for number in range(40):
        body = {"name": "Amina", "contact": f"early{number}@example.org"}
        path = f"/applications/{call('POST', f'/vacancies/{job}/applications', body)['id']}"
        call("POST", f"{path}/assessments", {"step": "exam", "outcome": "passed"})
        call("POST", f"{path}/offers")
        call("PUT", f"{path}/candidate", {**body, "aliases": [{**body, "name": "Amina Rai"}]})
        duplicate = call("POST", f"/vacancies/{job}/applications", {**body, "contact": f"twice{number}@example.org"})
        call("POST", f"{path}/unite", {"duplicate_id": duplicate["id"]})


def rows_read(by="%"):
    """A connection only has to report what it read when it ends, so this ends those named `by`."""
    sql(f"""
        select pg_terminate_backend(pid, 60000) from pg_stat_activity
        where datname = current_database() and usename = current_user and pid <> pg_backend_pid()
          and application_name like '{by}'
    """)
    return int(sql("""
        select (select sum(seq_tup_read) from pg_stat_user_tables)
          + (select sum(idx_tup_read) from pg_stat_user_indexes)
    """))


def check_reads_in_proportion(case, rows_read_with):
    """Compares a small run with one that has four times the people. `rows_read_with` is given their number."""
    small, large = [rows_read_with(count) / count for count in (PEOPLE, 4 * PEOPLE)]
    print(f"{case}: {small:.0f}, then {large:.0f} rows a person", flush=True)
    assert large < 1.25 * small, f"{case}: the larger run reads more for each person"

"""What the scripts about large vacancies share: an empty service, and SQL that fills its vacancies."""
import contextlib
import json

from service import call, running, send, sql

assert sql("select to_regclass('vacancy')") == "", "the database is emptied, so it mustn't be in use"


@contextlib.contextmanager
def new_service():
    sql("set client_min_messages = warning; drop schema public cascade; create schema public")
    with running():
        call("POST", "/offices", {"name": "North"})
        call("POST", "/steps", {"name": "exam", "is_required_check": False})
        yield


# In SQL, what the nth person gives.
EMAIL = "'candidate' || n || '@example.org'"
PHONE = "'+' || 9779800000000 + n"
NEXT_PHONE = f"{PHONE} + 1"


def people(job, count, contact=EMAIL, name="Amina"):
    return f"""
        insert into application (vacancy_id, name, contact)
        select {job}, '{name}', {contact} from generate_series(1, {count}) n;
    """


def aliases(job, contact=PHONE):
    return f"""
        insert into alias (application_id, position, vacancy_id, name, contact)
        select id, 0, vacancy_id, name, {contact}
        from (select *, row_number() over (order by id) as n from application where vacancy_id = {job}) numbered;
    """


def passes(job):
    return f"""
        insert into assessment (application_id, taken_for, step, outcome, notes, assessor_id)
        select id, vacancy_id, 'exam', 'passed', '', 1 from application where vacancy_id = {job};
    """


def panels(job):
    return f"insert into assignment select id, 1 from application where vacancy_id = {job};"


def offers(job, status, last_digits="0-9"):
    return f"""
        insert into offer (application_id, status)
        select id, '{status}' from application where vacancy_id = {job} and contact ~ '[{last_digits}]@';
    """


def merge(source, survivor, openings=1, expected=200):
    status, text = send("POST", "/merges", {"source_id": source, "survivor_id": survivor, "openings": openings})
    assert status == expected, text[:200]
    return json.loads(text)


def competition(job=None):
    """Yields each item of the list, following `next`."""
    path, after = "/competition?" + (f"vacancy_id={job}&" if job else ""), ""
    while after is not None:
        page = call("GET", f"{path}after={after}")
        yield from page["items"]
        after = page.get("next")

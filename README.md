# Emergency Vacancy Consolidation

An HTTP service on Postgres that combines or cancels overlapping emergency vacancies, and carries each candidate's completed steps into the surviving process.

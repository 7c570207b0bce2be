# Survey Recruitment Waves

An HTTP service on Postgres that follows a survey as its respondents recruit one another. See SPEC.md.

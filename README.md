# Where Old Links Lead

`oldlinks` reads a history of changes to a university's web site. SPEC.md says what it's for.

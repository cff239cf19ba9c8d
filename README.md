# Borrowed Recipe Box

A recipe service on Postgres, where a personal version stores only its differences from an original.
It's being built: SPEC.md has the brief, and NOTES.md has the rules.

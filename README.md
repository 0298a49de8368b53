# planfit

A Stet package that replays a household's real usage through hundreds of phone plans at once. SPEC.md describes it, and NOTES.md has its rules.

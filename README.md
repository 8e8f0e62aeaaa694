# startlist

Draws the start times for an orienteering race. SPEC.md describes it, and NOTES.md has its rules.

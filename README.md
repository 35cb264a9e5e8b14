# fractions

Exact fractions of unlimited size, as a Stet package. It's being built: see SPEC.md and NOTES.md.

# Examiners on One Scale

A relay for practice speaking tests, written in Stet. SPEC.md says what it's for.

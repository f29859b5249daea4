# Weighted Service Target Registry

An HTTP service on Postgres that registers service targets, and resolves them by priority tier and
then by weight. SPEC.md describes it, and NOTES.md has its rules.

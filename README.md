# Two Storm Repair Estimates

An HTTP service on Postgres that aligns a contractor's repair estimate with the insurer's. SPEC.md describes it, and NOTES.md lists its rules.

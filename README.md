# labelplacer

A Stet package that positions town and river names on a map without collisions. SPEC.md describes it, and NOTES.md lists its rules.

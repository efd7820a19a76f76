# Borehole Access by Area

An HTTP service that licenses soil survey records by map polygon. SPEC.md has the brief.

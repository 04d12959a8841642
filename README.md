# Parcels inside bags inside trucks

A TCP server that collects depots' loading scans. SPEC.md says what it's for.

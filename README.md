# Family Tree Grafting

An HTTP service that joins a member's family tree to a shared one. SPEC.md describes it.

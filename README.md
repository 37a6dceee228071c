# Lessons on a Data Allowance

A TCP server that chooses which lesson files a remote school should download within its prepaid data bundles. SPEC.md describes it.

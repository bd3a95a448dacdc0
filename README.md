# dataflow
Single-assignment variables that threads share, unify and wait on. SPEC.md describes the package.

# futures
Futures in a compact slot table, with continuations stored as data. SPEC.md describes the package.

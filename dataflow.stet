// Single-assignment variables that threads share, unify and wait on.

pub module

import tasks

part terms, store, drafts, resolving, unifying

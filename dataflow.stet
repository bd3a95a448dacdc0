// Single-assignment variables that threads share, unify and wait on.

pub module

import tasks
import ./waiters { Bell, Request, Waiters }

part terms, pages, store, holds, drafts, resolving, unifying, waiting, streams

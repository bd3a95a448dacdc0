// Single-assignment variables that threads share, unify and wait on.

pub module

import tasks
import ./symbols { Symbol, Symbols }
import ./waiters { Bell, Request, Waiters }

part terms
part pages
part packing
part store
part holds
part drafts
part resolving
part unifying
part trials
part occurs
part waiting
part streams

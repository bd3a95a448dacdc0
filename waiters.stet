// The tasks that are asleep on an unknown, and on all those that have been joined to it.

import tasks

// Each wait has a bell of its own, so a value wakes only the tasks that asked for it.
internal type Bell = tasks.Notify

internal type Waiters { for_value: Set<Bell> = Set() }

internal type Request = await_value(Bell) | leave(Bell)

internal fn Waiters.new() -> Waiters { Waiters {} }

internal fn Waiters.handle(edit self, request: Request) {
  match request {
    :await_value(bell) => @for_value.add(bell)
    :leave(bell) => @for_value.swap_remove(bell)
  }
}

// Takes in the waiters of an unknown that has been joined to this one.
internal fn Waiters.absorb(edit self, other: Waiters) { @for_value.add_all(other.for_value) }

// Wakes everyone, because a value has arrived.
internal fn Waiters.release(take self) {
  for bell in @for_value { bell.wake_all() }
}

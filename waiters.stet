// The tasks that are asleep on an unknown, and on all those that have been joined to it.

import tasks

// Each wait has a bell of its own, so a value wakes only the tasks that asked for it.
internal type Bell = tasks.Notify

internal type Waiters {
  internal readonly is_needed: Bool = false,
  for_value: Set<Bell> = Set(),
  for_need: Set<Bell> = Set(),
}

internal type Request = await_value(Bell) | await_need(Bell) | need | leave(Bell)

internal fn Waiters.new() -> Waiters { Waiters {} }

internal fn Waiters.handle(edit self, request: Request) {
  match request {
    :await_value(bell) => {
      @for_value.add(bell)
      @mark_needed()
    }
    :await_need(bell) => if not @is_needed { @for_need.add(bell) }
    :need => @mark_needed()
    :leave(bell) => {
      @for_value.swap_remove(bell)
      @for_need.swap_remove(bell)
    }
  }
}

// Takes in the waiters of an unknown that has been joined to this one.
internal fn Waiters.absorb(edit self, other: Waiters) {
  @for_value.add_all(other.for_value)
  @for_need.add_all(other.for_need)
  if @is_needed or other.is_needed { @mark_needed() }
}

// Wakes everyone, because a value has arrived.
internal fn Waiters.release(take self) {
  ring(@for_value)
  ring(@for_need)
}

fn Waiters.mark_needed(edit self) {
  @is_needed = true
  ring(@for_need)
  @for_need.clear()
}

fn ring(bells: Set<Bell>) {
  for bell in bells { bell.wake_all() }
}

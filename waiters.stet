// The tasks that are asleep on an unknown, and on all those that have been joined to it.
//
// Once an unknown is bound or joined, its waiters are *handed on*. If it has a value, they're
// *woken*. Otherwise the unknown that now stands for it is its *heir*, and *inherits* them. If
// either of the two was needed, those who wait for a need are then woken too.
//
// A trial or a commit does that waking as it hands them on. A plan works it out beforehand, and
// keeps the bells that are *due* until it takes effect. So claims say `has` of what's done, and
// `will` of what's due.

import tasks

// Each wait has a bell of its own, so a value wakes only the tasks that asked for it. A wait for
// all of a term has its bell on each of the unknowns.
internal type Bell = tasks.Notify

internal type Waiters {
  internal readonly is_needed: Bool = false,
  for_value: Set<Bell> = Set(),
  for_need: Set<Bell> = Set(),
}
  // Nobody sleeps on for a need that has already come, and no wait for a value goes unnoticed.
  claim if @is_needed { @for_need.is_empty() } else { @for_value.is_empty() }

internal type Request = await_value(Bell) | await_need(Bell) | need | leave(Bell)

internal fn Waiters.new() -> Waiters { Waiters {} }

internal fn Waiters.handle(edit self, request: Request) {
  // A request adds or removes only its own bell.
  claim every bell: Bell {
    @for_value.has(bell)
      == (request == :await_value(bell) or ((old @for_value).has(bell) and request != :leave(bell)))
  }

  // A need lasts, and wakes each of those that were waiting for it once.
  claim @is_needed == (old @is_needed or request is :await_value(_) | :need)
  claim every bell: Bell {
    spec was_waiting = (old @for_need).has(bell)
    spec still_wants = request == :await_need(bell) or (was_waiting and request != :leave(bell))
    @for_need.has(bell) == (still_wants and not @is_needed)
      and rings(bell) == Int(was_waiting and @is_needed)
  }

  match request {
    :await_value(bell) => {
      @mark_needed()
      @for_value.add(bell)
    }
    :await_need(bell) => if not @is_needed { @for_need.add(bell) }
    :need => @mark_needed()
    :leave(bell) => {
      @for_value.swap_remove(bell)
      @for_need.swap_remove(bell)
    }
  }
}

// Adds the waiters of an unknown that has been joined to this one. Returns the bells that are due.
internal fn Waiters.inherit(edit self, other: Waiters) -> Set<Bell> {
  claim @is_needed == (old @is_needed or other.is_needed)
  claim every bell: Bell {
    spec was_waiting = (old @for_need).has(bell) or other.for_need.has(bell)
    @for_value.has(bell) == ((old @for_value).has(bell) or other.for_value.has(bell))
      and @for_need.has(bell) == (was_waiting and not @is_needed)
      and result.has(bell) == (was_waiting and @is_needed)
  }

  @for_value.add_all(other.for_value)
  @for_need.add_all(other.for_need)
  @is_needed = @is_needed or other.is_needed
  if @is_needed { replace(edit @for_need, Set()) } else { Set() }
}

// Like `inherit`, but rings the bells that are due.
internal fn Waiters.inherit_and_wake(edit self, other: Waiters) {
  claim every bell: Bell {
    @for_value.has(bell) == ((old @for_value).has(bell) or other.for_value.has(bell))
  }

  claim @is_needed == (old @is_needed or other.is_needed)

  // One that waits for a need is either kept or woken, and nobody else is woken.
  claim every bell: Bell {
    spec was_waiting = (old @for_need).has(bell) or other.for_need.has(bell)
    @for_need.has(bell) == (was_waiting and not @is_needed)
      and rings(bell) == Int(was_waiting and @is_needed)
  }

  ring_all(@inherit(other))
}

// Returns all but those who wait for a value.
internal fn Waiters.need_only(self) -> Waiters {
  claim result.is_needed == @is_needed and result.for_need == @for_need

  Waiters { is_needed: @is_needed, for_need: @for_need }
}

internal fn Waiters.bells(self) -> Set<Bell> {
  claim every bell: Bell { result.has(bell) == (@count(bell) > 0) }

  @for_value.union(@for_need)
}

// Wakes everyone, because a value has arrived.
internal fn Waiters.wake(take self) {
  claim every bell: Bell {
    rings(bell) == Int((old @for_value).has(bell)) + Int((old @for_need).has(bell))
  }

  ring_all(@for_value)
  ring_all(@for_need)
}

// Like `wake`, but may leave one bell for the caller to ring.
internal fn Waiters.wake_but_one(take self) -> Bell? {
  claim every bell: Bell {
    rings(bell) + Int(result == bell)
      == Int((old @for_value).has(bell)) + Int((old @for_need).has(bell))
  }

  var last: Bell? = none
  for bell in @for_value {
    last = bell
    break
  }

  if last is some(bell) { @for_value.swap_remove(bell) }
  @wake()
  last
}

fn Waiters.mark_needed(edit self) {
  @is_needed = true
  ring_all(@for_need)
  @for_need.clear()
}

// Returns how many times the bell is listed.
internal spec fn Waiters.count(self, bell: Bell) -> Int {
  Int(@for_value.has(bell)) + Int(@for_need.has(bell))
}

// Everyone in `other` is here, unless they were waiting for a need that has come.
internal spec fn Waiters.has_inherited(self, other: Waiters) -> Bool {
  (@is_needed or not other.is_needed) and every bell: Bell {
    (@for_value.has(bell) or not other.for_value.has(bell))
      and (@for_need.has(bell) or not other.for_need.has(bell) or @is_needed)
  }
}

// Those who aren't here have been woken.
internal spec fn Waiters.has_inherited_and_woken(self, other: Waiters) -> Bool {
  @has_inherited(other) and every bell: Bell {
    @for_need.has(bell) or not other.for_need.has(bell) or rings(bell) > 0
  }
}

// Those who aren't here are `due` to be woken.
internal spec fn Waiters.has_inherited_and_will_wake(self, other: Waiters, due: Set<Bell>) -> Bool {
  @has_inherited(other) and every bell: Bell {
    @for_need.has(bell) or not other.for_need.has(bell) or due.has(bell)
  }
}

// Everyone has been woken, except that `unrung` is left for the caller to ring.
internal spec fn Waiters.are_woken(self, unrung: Bell?) -> Bool {
  every bell: Bell { @count(bell) == 0 or rings(bell) > 0 or unrung == bell }
}

internal spec fn rings(bell: Bell) -> Int { ring(bell).calls.size }

internal fn ring_all(bells: Set<Bell>) {
  claim every bell: Bell { rings(bell) == Int(bells.has(bell)) }

  for bell in bells { ring(bell) }
}

// Claims can count the calls of this function, and not those of `wake_all`.
internal fn ring(bell: Bell) { bell.wake_all() }

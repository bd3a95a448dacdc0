// A bell doesn't say which unknown it rang for. So a task that has one bell on many unknowns also
// watches each of them, and their shards keep it the news of which to look at again.

import ./waiters { Bell }

// Variables go by their numbers. No set in either map is empty.
internal type Watches { watchers: Map<Size, Set<Bell>> = Map(), news: Map<Bell, Set<Size>> = Map() }

internal fn Watches.new() -> Watches { Watches {} }

internal spec fn Watches.is_watched(self, number: Size) -> Bool { @watchers.has(number) }

internal spec fn Watches.is_watching(self, bell: Bell, number: Size) -> Bool {
  @watchers.get(number) is some(bells) and bells.has(bell)
}

internal spec fn Watches.has_news(self, bell: Bell, number: Size) -> Bool {
  @news.get(bell) is some(numbers) and numbers.has(number)
}

// The bell's task is going to hear of the variable, once that changes.
internal spec fn Watches.will_tell(self, bell: Bell, number: Size) -> Bool {
  @is_watching(bell, number) or @has_news(bell, number)
}

internal spec fn Watches.loses_none_of(self, before: Watches) -> Bool {
  every bell: Bell, number: Size {
    (@will_tell(bell, number) or not before.will_tell(bell, number))
      and (@has_news(bell, number) or not before.has_news(bell, number))
  }
}

internal fn Watches.add(edit self, bell: Bell, number: Size) {
  claim @is_watching(bell, number) and @loses_none_of(old self)
  claim every each: Size {
    @is_watched(each) == ((old self).is_watched(each) or each == number)
  }

  @watchers.get_or_insert(number, Set()).add(bell)
}

internal fn Watches.add_news(edit self, bell: Bell, number: Size) {
  claim @has_news(bell, number) and @loses_none_of(old self)
  claim identical(@watchers, old @watchers)

  @news.get_or_insert(bell, Set()).add(number)
}

// Gives the news of a variable to all who watch it, which ends their watches.
internal fn Watches.report(edit self, number: Size) {
  claim @loses_none_of(old self)
  claim every each: Size {
    @is_watched(each) == ((old self).is_watched(each) and each != number)
  }

  claim every bell: Bell {
    @has_news(bell, number) or not (old self).is_watching(bell, number)
  }

  bells = @watchers.swap_remove(number) else return
  for bell in bells { @add_news(bell, number) }
}

internal fn Watches.peek_news(self, bell: Bell) -> Set<Size> {
  claim every number: Size { result.has(number) == @has_news(bell, number) }

  @news.get(bell) else Set()
}

internal fn Watches.take_news(edit self, bell: Bell) -> Set<Size> {
  claim every number: Size { result.has(number) == (old self).has_news(bell, number) }
  claim every other: Bell, number: Size {
    @is_watching(other, number) == (old self).is_watching(other, number)
      and @has_news(other, number) == ((old self).has_news(other, number) and other != bell)
  }

  @news.swap_remove(bell) else Set()
}

// Ends a watch, and drops its news if that hasn't been taken.
internal fn Watches.remove(edit self, bell: Bell, number: Size) {
  claim every other: Bell, each: Size {
    @will_tell(other, each)
      == ((old self).will_tell(other, each) and (other, each) != (bell, number))
  }

  if edit @watchers.get(number) is some(bells) {
    bells.swap_remove(bell)
    if bells.is_empty() { _ = @watchers.swap_remove(number) }
  }

  if edit @news.get(bell) is some(numbers) {
    numbers.swap_remove(number)
    if numbers.is_empty() { _ = @news.swap_remove(bell) }
  }
}

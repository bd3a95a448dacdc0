// The words for claims about what becomes of a shard's waiters. Only claims use these.

part of dataflow

// The variable with this number is one of the shard's.
spec fn Shard.has(self, number: Int) -> Bool {
  @word_of(number) is not none
    and @pages[number / page_size / shard_count].first.number == number - number % page_size
}

// Whoever binds or joins this variable will look for its waiters.
spec fn Shard.is_flagged(self, number: Int) -> Bool {
  @has(number) and @word_of(number) is some(word) and word.is_open() and word.has(waited_flag)
}

// Only unknowns have waiters, so nobody is left asleep on a variable that's bound or joined.
spec fn Shard.knows_its_waiters(self) -> Bool {
  every number, _ in @waiting { @is_flagged(number) }
}

// Returns how many times the bell is listed.
spec fn listings(waiting: Map<Size, Waiters>, bell: Bell) -> Int {
  waiting.values().sum(waiters => waiters.count(bell))
}

// Each ring has used up one listing, and none has been added. A wait lists its bell once, so it
// can't be woken twice, or while it's still listed.
spec fn wakes_once(before: Map<Size, Waiters>, after: Map<Size, Waiters>) -> Bool {
  every bell: Bell {
    rings(bell) + listings(after, bell) <= listings(before, bell)
  }
}

// The unknown with this number has all of `waiters`, and their need.
spec fn Shard.has_taken_in(self, number: Int, waiters: Waiters) -> Bool {
  @waiting.get(number) is some(heirs) and heirs.has_taken_in(waiters)
}

// Returns the variable at the end of the plan's joins, if that's at most `links` of them away.
spec fn last_in(unknowns: Map<Variable, Entry>, variable: Variable, links: Int) -> Variable? {
  :joined(next) = (try unknowns.get(variable)).cell else return variable
  if links > 0 { last_in(unknowns, next, links - 1) } else { none }
}

// Where a variable's waiters belong: with the unknown that has this number, or awake. It's
// `unclear` only if its joins go round in a circle.
spec type Fate = asleep_on(Int) | woken | unclear

spec fn fate_in(unknowns: Map<Variable, Entry>, variable: Variable) -> Fate {
  opaque
  if not unknowns.has(variable) { return :asleep_on(variable.number) }
  last = last_in(unknowns, variable, unknowns.size) else return :unclear
  if unknowns.get(last)?.cell is some(:unknown(_)) { :asleep_on(last.number) } else { :woken }
}

spec fn Shard.has_served(self, waiters: Waiters, fate: Fate, unrung: Bell?) -> Bool {
  match fate {
    :asleep_on(number) => @has_taken_in(number, waiters)
    :woken => waiters.are_woken(unrung)
    :unclear => true
  }
}

spec fn is_inherited(found: Waiters?, heir: Int, inherited: Map<Variable, List<Waiters>>) -> Bool {
  waiters = found else return true
  any variable, all in inherited {
    variable.number == heir and any each in all { identical(each, waiters) }
  }
}

// The words for claims about what becomes of a shard's waiters. Only claims use these.
// waiters.stet says what it means to hand waiters on, to inherit them and to wake them.

part of dataflow

// The variable with this number is one of the shard's.
spec fn Shard.has(self, number: Int) -> Bool {
  @word_of(number) is not none
    and @pages[number / page_size / shard_count].first.number == number - number % page_size
}

// Whoever binds or joins this variable will look for its waiters.
spec fn Shard.is_flagged(self, number: Int) -> Bool {
  @has(number) and @word_of(number) is some(word) and word.is_open() and word.has(waited_flag)
}

// Only unknowns have waiters, so nobody is left asleep on a variable that's bound or joined.
spec fn Shard.knows_its_waiters(self) -> Bool {
  every number, _ in @waiting { @is_flagged(number) }
}

spec fn Shard.watches_only_waited(self) -> Bool {
  every number: Size { @waiting.has(number) or not @watches.is_watched(number) }
}

// Returns how many times the bell is listed.
spec fn listings(waiting: Map<Size, Waiters>, bell: Bell) -> Int {
  waiting.values().sum(waiters => waiters.count(bell))
}

// Each ring has used up one listing, and none has been added. A wait lists its bell once on an
// unknown, so it can't be woken twice for that one, or while it's still listed there.
spec fn wakes_once(before: Map<Size, Waiters>, after: Map<Size, Waiters>, unrung: Bell?) -> Bool {
  every bell: Bell {
    rings(bell) + Int(unrung == bell) + listings(after, bell) <= listings(before, bell)
  }
}

// The unknown with this number has all of `waiters`, and their need.
spec fn Shard.has_inherited_and_woken(self, number: Int, waiters: Waiters) -> Bool {
  @waiting.get(number) is some(heirs) and heirs.has_inherited_and_woken(waiters)
}

// Returns the variable at the end of the plan's joins, if that's at most `links` of them away.
spec fn last_in(unknowns: Map<Variable, Entry>, variable: Variable, links: Int) -> Variable? {
  :joined(next) = (try unknowns.get(variable)).cell else return variable
  if links > 0 { last_in(unknowns, next, links - 1) } else { none }
}

// Where a variable's waiters belong: with the unknown that has this number, or awake. It's
// `stranded` if they can't get there, and `unclear` only if its joins go round in a circle.
spec type Fate = asleep_on(Int) | woken | stranded | unclear

spec fn fate_in(unknowns: Map<Variable, Entry>, variable: Variable) -> Fate {
  opaque
  if not unknowns.has(variable) { return :asleep_on(variable.number) }
  last = last_in(unknowns, variable, unknowns.size) else return :unclear
  if unknowns.get(last)?.cell is some(:unknown(_)) { :asleep_on(last.number) } else { :woken }
}

// The waiters are where `fate` says that they belong, though the caller may have `unrung` to ring.
spec fn Shard.has_handed_on(self, waiters: Waiters, fate: Fate, unrung: Bell?) -> Bool {
  match fate {
    :asleep_on(number) => @has_inherited_and_woken(number, waiters)
    :woken => waiters.are_woken(unrung)
    :stranded => false
    :unclear => true
  }
}

// Like `has_handed_on`, of what's to happen once the plan takes effect and is settled.
spec fn Handover.will_hand_on(self, waiters: Waiters, fate: Fate) -> Bool {
  match fate {
    :asleep_on(number) => any heir, all in @inherited {
      heir.number == number and all.has_inherited_and_will_wake(waiters, @due)
    }
    :woken => every bell: Bell { waiters.count(bell) == 0 or @due.has(bell) }
    :stranded => false
    :unclear => true
  }
}

// The store has been asked for the variable's waiters, and any that it gave will be handed on.
// If the variable stays unknown, that leaves out those who wait for its value.
spec fn Handover.includes(self, variable: Variable, unknowns: Map<Variable, Entry>) -> Bool {
  fate = fate_in(unknowns, variable)
  if unknowns.get(variable)?.cell is some(:unknown(_)) {
    any Store.need_of(_, asked) returned found {
      asked == variable and if found is some(waiters) { @will_hand_on(waiters, fate) }
    }
  } else {
    any Store.waiters_of(_, asked) returned found {
      asked == variable and if found is some(waiters) { @will_hand_on(waiters, fate) }
    }
  }
}

// Returns the slot at the end of the page's joins, if that's at most `links` of them away.
spec fn Page.last_in(self, slot: Int, links: Int) -> Int? {
  claim if result is some(last) {
    0 <= last < @words.size and not Word { bits: @words[last] }.is_joined()
  }

  word = Word { bits: try @words.get(slot) }
  if not word.is_joined() { return slot }
  if links > 0 { @last_in(word.position(), links - 1) } else { none }
}

// Returns where the waiters of the variable in `slot` belong, by the joins in this page.
spec fn Page.fate(self, slot: Int) -> Fate {
  last = @last_in(slot, page_size) else return :unclear
  word = Word { bits: @words[last] }
  if word.is_open() {
    :asleep_on(@first.number + last)
  } else if word.is_far() {
    :stranded
  } else {
    :woken
  }
}

// Returns where the waiters of the variable with this number belong.
spec fn fate_on(pages: [Page], number: Int) -> Fate {
  opaque
  if pages.get(number / page_size / shard_count) is some(page) {
    page.fate(number % page_size)
  } else {
    :stranded
  }
}

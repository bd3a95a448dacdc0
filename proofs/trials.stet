// What holds partway through a trial. It shows that one can be undone, and that `conclude` finds
// every waiter.

part of dataflow

// Every step of a trial claims this, even if it fails. It has changed only unknowns, and undoing
// the trial would still lead back to where it did before.
spec fn is_step(before: Page, was: Trial, after: Page, now: Trial) -> Bool {
  extends(before, after)
    and after.words.size == before.words.size
    and rewound(after.words, now.trail) == rewound(before.words, was.trail)
    and (every stored in after.recent {
      before.recent.has(stored) or before.ends_before(stored.word)
    })
    and keeps_marks(before, after)
    and keeps_waited(before, was, after, now)
    and identical(now.sightings, was.sightings)
    and now.first_new == was.first_new
    and now.first_new_symbol == was.first_new_symbol
    and now.first_new_heir == was.first_new_heir
    and now.first_new_wide == was.first_new_wide
    and now.first_new_kept == was.first_new_kept
}

// Returns what `words` would be if the changes in `trail` were undone, from the last to the first.
spec fn rewound(words: [u16], trail: [Change]) -> [u16] {
  last = trail.last() else return words
  earlier = trail[..trail.size - 1]
  if last.slot >= words.size { return rewound(words, earlier) }
  rewound(words.with_item_at(last.slot, u16.wrap(last.before.bits)), earlier)
}

// The value was stored later than all that this page has.
spec fn Page.ends_before(self, value: Word) -> Bool {
  if value.is_packed() { value.start() >= @parts.size } else { value.position() >= @kept.size }
}

// The trial began with `origin`, and has made `page` of it.
spec fn Trial.began_with(self, origin: Page, page: Page) -> Bool {
  origin.contents().grows_to(page.contents())
    and rewound(page.words, @trail) == origin.words
    and (every stored in page.recent {
      origin.recent.has(stored) or origin.ends_before(stored.word)
    })
    and @first_new == origin.parts.size
    and @first_new_symbol == origin.symbols.all.size
    and @first_new_heir == origin.far_heirs.size
    and @first_new_wide == origin.wide.size
    and @first_new_kept == origin.kept.size
}

// A part of `is_step`. No flag has been forgotten, so `conclude` will find every waiter.
spec fn keeps_waited(before: Page, was: Trial, after: Page, now: Trial) -> Bool {
  (now.minds_waiters(after) or not was.minds_waiters(before))
    and every slot in 0..before.words.size {
      now.is_waited(after, slot) or not was.is_waited(before, slot)
    }
}

// The variable in `slot` is flagged as having waiters, or was before the trial changed it.
spec fn Trial.is_waited(self, page: Page, slot: Int) -> Bool {
  (page.words.get(slot) is some(bits)
      and Word { bits }.is_open()
      and Word { bits }.has(waited_flag))
    or any change in @trail { change.slot == slot and change.before.has(waited_flag) }
}

spec fn Trial.minds_waiters(self, page: Page) -> Bool {
  every change in @trail {
    if change.before.has(waited_flag) {
      page.words.get(change.slot) is some(bits) and @suits_waiters(page, Word { bits })
    }
  }
}

// `word` may replace that of a variable with waiters. They can't follow a join to another page.
spec fn Trial.suits_waiters(self, page: Page, word: Word) -> Bool {
  if word.is_open() {
    word.has(waited_flag)
  } else if word.is_joined() {
    @is_waited(page, word.position())
  } else {
    not word.is_far()
  }
}

spec fn Shard.can_conclude(self, row: Int) -> Bool {
  @pages.get(row) is some(page)
    and @trial.minds_waiters(page)
    and every number, _ in @waiting { @is_flagged(number) or @will_find(number, row, 0) }
}

// A trial in the page in `row` has bound or joined this variable, and a change in its trail, at
// `from` or later, shows that the variable had waiters.
spec fn Shard.will_find(self, number: Int, row: Int, from: Int) -> Bool {
  @pages.get(row) is some(page)
    and @has(number)
    and not @is_unknown(number)
    and any at, change in @trial.trail {
      at >= from and page.first.number + change.slot == number and change.before.has(waited_flag)
    }
}

// Of the shard's variables, only the flags of unknowns have changed, and none has lost
// `waited_flag`.
spec fn only_flags_in(before: Shard, after: Shard) -> Bool {
  identical(after.trial, before.trial)
    and after.pages.size == before.pages.size
    and (every row in 0..before.pages.size { only_flags(before.pages[row], after.pages[row]) })
    and every number: Size { after.is_flagged(number) or not before.is_flagged(number) }
}

// How a trial stores a value, and checks that it doesn't contain the unknown that it's for.
//
// An unknown that no value mentions can't be inside one. If it's only `touched`, then just the
// values that this trial has stored can lead to it. Only one that was mentioned before needs a
// full search.

part of dataflow

// Stores `value`, which isn't a variable, and marks the unknowns that are written in it.
fn Page.store(edit self, edit trial: Trial, value: Term) -> Word fails Snag {
  proved require value is not :unknown(_)
  claim is_step(old self, old trial, self, trial)
  claim if succeeds { @is_faithful(@contents().value(result), value.shape()) }
  claim keeps_unknowns(old self, self)

  if @find_recent(value) is some(word) { return word }
  word = if @pack(value) is some(start) {
    trial.spend(value.weight())
    Word.packed(start).complete_if(value.is_ground() or @touch_from(edit trial, start))
  } else if value.is_ground() and not value.is_slow_to_copy() {
    // Each read copies a kept value, so a long atom is left to a draft, which boxes it.
    @keep(value, true)
  } else {
    fail Snag.too_hard
  }

  @note_recent(value, word)
  word
}

// Marks the unknowns in the last value that was packed. Returns true if it has none left under it.
fn Page.touch_from(edit self, edit trial: Trial, start: Size) -> Bool fails Snag {
  claim is_step(old self, old trial, self, trial)
  claim keeps_unknowns(old self, self)

  var at = start, is_complete = true, unseen = List<Variable>()
  while at < @parts.size {
    invariant is_step(old self, old trial, self, trial) and keeps_unknowns(old self, self)

    part = @parts[at]
    if part == far_marker {
      sighting = trial.sightings.get(@far_at(at))
      if sighting is none { unseen.push_unique(@far_at(at)) }
      if sighting?.is_complete != true { is_complete = false }
    }

    at += size_of(part)
    if part >= page_size { continue }

    (slot, word) = @follow(part)
    if word.is_open() {
      is_complete = false
      if word.has(held_flag) { fail Snag.too_hard }
      if not word.has(mentioned_flag | touched_flag) {
        @change(edit trial, slot, word.plus(touched_flag))
      }
    } else if not word.has(complete_flag) {
      is_complete = false
    }
  }

  if not unseen.is_empty() { fail Snag.unseen(unseen) }
  is_complete
}

// Fails if `value` leads to the unknown `wanted`. Otherwise returns it, marked as complete if it
// turns out to be. Whatever leads to `wanted` is about to lead to the value's unknowns, so they get
// its flags.
fn Page.search(edit self, edit trial: Trial, wanted: Slot, value: Word) -> Word fails Snag {
  claim is_step(old self, old trial, self, trial)
  claim if succeeds { result == value or result == value.plus(complete_flag) }
  claim keeps_unknowns(old self, self)

  passed_on = @word(wanted).flags() & (mentioned_flag | exported_flag)
  var is_complete = true
  trial.pending.clear()
  trial.pending.push(value)

  // This forgets some of what has been searched, which only costs steps.
  var searched = [Word { bits: 0 }; 32]
  while trial.pending.pop() is some(next) {
    invariant is_step(old self, old trial, self, trial) and keeps_unknowns(old self, self)

    if passed_on == 0 and not (next.is_packed() and trial.has_added(next)) {
      is_complete = false
      continue
    }

    if next.is_far() {
      if not trial.pass_over(@far(@far_heirs[next.position()]), @word(wanted)) {
        is_complete = false
      }

      continue
    }

    if not next.is_packed() { fail Snag.too_hard }
    if searched[next.start() % searched.size] == next { continue }
    searched[next.start() % searched.size] = next

    var at = next.start(), parts_left = 1
    while parts_left > 0 {
      part = @parts[at]
      if part == far_marker
          and (passed_on == 0 or not trial.pass_over(@far_at(at), @word(wanted))) {
        is_complete = false
      }

      at += size_of(part)
      parts_left += @arity(part) - 1
      if part >= page_size { continue }

      (slot, word) = @follow(part)
      if word.is_open() {
        if slot == wanted { fail Snag.refused(:cycle) }
        if word.has(held_flag) { fail Snag.too_hard }
        is_complete = false
        if word.plus(passed_on) != word { @change(edit trial, slot, word.plus(passed_on)) }
      } else if not word.has(complete_flag) {
        trial.pending.push(if word.is_far() { word } else { @widen(word) })
      }
    }

    trial.spend(at - next.start())
  }

  value.complete_if(is_complete)
}

// How a trial can use a variable in another page, without taking that page's lock.
//
// A value never changes, so a shard can just remember it. An unknown is first *exported*: from then
// on, any unknown that it comes to lead to is exported too. So whatever happens to it, it can't
// lead to one that isn't exported, and a trial can put it in such an unknown's value, or join the
// two. That keeps threads from meeting on an unknown that they all mention.

part of dataflow

// Where a variable in another page led. If `top` is an unknown, that one has been exported.
type Sighting { variable: Variable, top: Term, is_complete: Bool }

// A shard forgets its sightings when it has more than this, and asks for them again as needed.
const max_sightings = 64

// A trial that still has snags after this many runs is left to a draft.
const max_trials = 6

// Runs a trial, and each time that it needs to know about other pages, finds out and runs it again.
// If it ends with a snag, the unification has to be done on a draft.
inline fn unify_by_trials(left: Term, right: Term) -> Outcome {
  // The store's operation may copy its arguments, and a trial copies a clash's sides.
  if left.is_slow_to_copy() or right.is_slow_to_copy() { return :snagged(:too_hard) }
  home = home_of(left, right) else return :snagged(:too_hard)
  outcome = Store.try_unify(home.shard(), home, left, right, [])
  if outcome is :snagged(snag) { retry_trials(home, snag, left, right) } else { outcome }
}

fn retry_trials(first_home: PageNumber, first_snag: Snag, left: Term, right: Term) -> Outcome {
  var home = first_home, snag = copy first_snag
  for _ in 1..max_trials {
    var news = List<Sighting>()
    match snag {
      :too_hard | :refused(_) => break
      :unseen(variables) => for variable in variables {
        news.push(export(variable) else return :snagged(:too_hard))
      }
      :needs_value(variable) => match find_end(variable) {
        :bound(binding) => news.push(Sighting.of(variable, binding))
        :unknown(last) => {
          // It may have to be bound, so the first guess at a page was wrong, or no one page will
          // do.
          if home != first_home or last.page() == home { return :snagged(:too_hard) }
          home = last.page()
        }
      }
    }

    outcome = Store.try_unify(home.shard(), home, left, right, news)
    :snagged(next) = outcome else return outcome
    snag = next
  }

  :snagged(snag)
}

// Guesses which page has the unknowns that a unification will bind. Returns none if it has none.
fn home_of(left: Term, right: Term) -> PageNumber? {
  if left is :unknown(variable) and right is not :unknown(_) { return variable.page() }
  if right is :unknown(variable) and left is not :unknown(_) { return variable.page() }
  page_of(try Size.of(max(left.newest(), right.newest())))
}

fn Sighting.of(variable: Variable, take binding: Binding) -> Sighting {
  Sighting { variable, top: binding.value, is_complete: binding.is_complete }
}

// Finds where `variable` leads, and exports that if it's an unknown. Returns none if it's held.
fn export(variable: Variable) -> Sighting? {
  var at = variable
  loop {
    match Store.export(at.shard(), at) {
      :unknown(_) => return Sighting { variable, top: :unknown(at), is_complete: false }
      :held(_, _) => return none
      :joined(next) => at = next
      :bound(binding) => return Sighting.of(variable, binding)
    }
  }
}

fn Trial.learn(edit self, news: [Sighting]) {
  if @sightings.size > max_sightings { @sightings.clear() }
  for sighting in news { @sightings[sighting.variable] = sighting }
}

// The draft that follows a hard trial may find that one of these values is complete by now.
fn Trial.forget_incomplete(edit self) {
  @sightings.retain((_, sighting) => sighting.is_complete or sighting.top is :unknown(_))
}

// Returns the top of a variable in another page. If that has a value, it's stored in this page.
fn Page.top_of_far(edit self, edit trial: Trial, variable: Variable) -> Top fails Snag {
  proved require variable.store == @first.store
  claim is_step(old self, old trial, self, trial)
  claim if succeeds { @agrees(trial, variable.shape(), @shape_of(result)) }
  claim keeps_unknowns(old self, self)

  sighting = trial.sightings.get(variable) else return :far(variable.number)
  if sighting.top is :unknown(last) {
    return if last == variable { :far(last.number) } else { @top_of(edit trial, last) }
  }

  if sighting.top.weight() > max_packed_weight { fail Snag.too_hard }
  is_complete = sighting.is_complete
  word = @store(edit trial, copy sighting.top)
  if not word.is_packed() { fail Snag.too_hard }
  proof flag_is_ignored(@contents(), word)
  :value(word.complete_if(is_complete))
}

// Joins an unknown to one in another page, whatever their ranks. A chain can only have one such
// link, since all that's after it is exported.
fn Page.join_far(edit self, edit trial: Trial, slot: Slot, heir: Variable) fails Snag {
  claim is_step(old self, old trial, self, trial)
  claim if succeeds {
    @agrees(trial, @shape_in(slot), @shape_of(:far(heir.number)))
  }

  if @word(slot).has(exported_flag | waited_flag) { fail Snag.too_hard }
  if not trial.has_exported(heir) { fail Snag.unseen([heir]) }
  @change(edit trial, slot, @add_far(heir))
}

fn Trial.has_exported(self, unknown: Variable) -> Bool {
  @sightings.get(unknown)?.top is some(:unknown(_))
}

// Fails unless the occurs check for `wanted` can pass over a variable in another page. Returns
// whether that's complete.
fn Trial.pass_over(self, variable: Variable, wanted: Word) -> Bool fails Snag {
  sighting = @sightings.get(variable) else fail Snag.unseen([variable])
  is_safe = sighting.top is :unknown(_) and not wanted.has(exported_flag)
  if not (is_safe or sighting.is_complete) { fail Snag.too_hard }
  sighting.is_complete
}

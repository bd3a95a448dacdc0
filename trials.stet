// Most unifications are small, and only bind unknowns that were made together. A trial runs one of
// those in its page, in a single operation of the shard. It writes as it goes, and undoes that if
// it hits a snag. Anything that it can't do is left to a draft, which would give the same answers.
//
// Each function that takes part claims `is_step`, which is in proofs/trials.stet.

part of dataflow

// A trial holds its shard's lock, so it gives up after this many steps. A node costs enough of them
// to keep the recursion shallow.
const max_steps = 4096
const steps_per_node = 16

// - `refused`: the terms can't agree. This becomes a Clash, if its sides are all in the page.
// - `unseen`: it has to know where these variables in other pages lead, to mention them in a value.
// - `needs_value`: it has to compare this variable in another page with something else.
type Snag = too_hard | unseen(List<Variable>) | needs_value(Variable) | refused(Reason)

// The caller has to ring the bell in `agreed`. Waking a thread takes a system call, and the first
// thing that it then needs is the shard's lock, so that's better done once the lock is free.
type Outcome = agreed(Bell?) | clashed(Clash) | snagged(Snag)

// Each shard reuses one of these.
type Trial {
  trail: List<Change> = [],
  // Where this trial's additions to each of the page's lists begin.
  first_new: Size = 0,
  first_new_symbol: Size = 0,
  first_new_heir: Size = 0,
  first_new_wide: Size = 0,
  first_new_kept: Size = 0,
  steps_left: Int = 0,
  // The values that the occurs check has still to search.
  pending: List<Word> = [],
  // The positions of the arguments that led to a snag, from the inside out.
  path: List<Size> = [],
  sightings: Map<Variable, Sighting> = Map(),
}

type Change { slot: u32, before: Word }
  claim @before.is_open()

fn Trial.spend(edit self, steps: Size) {
  @steps_left -= steps
  if @steps_left < 0 { fail Snag.too_hard }
}

// Passes on a snag that came from the arguments at `position`.
fn Trial.leave(edit self, position: Size, take snag: Snag) -> Snag {
  @path.push(position)
  snag
}

// Where a variable leads: to an unknown, to a word that's packed or kept, or to the variable with
// this number in another page, whose value isn't known here.
type Top = open(Slot) | value(Word) | far(Size)

spec fn Page.shape_of(self, top: Top) -> Shape? {
  match top {
    :open(slot) => if @is_unknown(slot) { @shape_in(slot) } else { none }
    :value(word) => @contents().value(word)
    :far(number) => :variable(@first.store, number)
  }
}

// Unifies the terms, or changes nothing.
inline fn Page.try_unify(edit self, edit trial: Trial, left: Term, right: Term) -> Outcome {
  claim extends(old self, self) and keeps_marks(old self, self)
  claim result is :agreed(_) or is_unchanged(old self, self)
  claim if result is :agreed(_) { @agrees(trial, left.shape(), right.shape()) }
  claim if result is :agreed(bell) {
    bell is none
      and trial.minds_waiters(self)
      and @words.size == old @words.size
      and every slot, bits in old @words {
        if Word { bits }.is_open() and Word { bits }.has(waited_flag) {
          trial.is_waited(self, slot)
        }
      }
  }

  spec origin = self
  trial.trail.clear()
  trial.first_new = @parts.size
  trial.steps_left = max_steps
  trial.first_new_symbol = @symbols.all.size
  trial.first_new_heir = @far_heirs.size
  trial.first_new_wide = @wide.size
  trial.first_new_kept = @kept.size
  @meet(edit trial, left, right) catch snag {
    clash = if snag is :refused(reason) {
      @clash(reason, trial.path.reversed(), left, right)
    } else {
      none
    }

    @undo(edit trial, proof_only(origin))
    return if clash is some(whole) { :clashed(whole) } else { :snagged(snag) }
  }

  // If it bound nothing, it may still have stored a value from another page, to compare with.
  if trial.trail.is_empty() { @undo(edit trial, proof_only(origin)) }
  :agreed(none)
}

fn Page.undo(edit self, edit trial: Trial, origin: ProofOnly<Page>) {
  proved require trial.began_with(origin, self)
  claim is_unchanged(origin, self)

  trial.path.clear()
  for at, change in reverse trial.trail {
    invariant rewound(@words, trial.trail[..at]) == rewound(old @words, trial.trail)

    @set(change.slot, change.before)
  }

  @parts.truncate(trial.first_new)
  @symbols.truncate(trial.first_new_symbol)
  @far_heirs.truncate(trial.first_new_heir)
  @wide.truncate(trial.first_new_wide)
  @kept.truncate(trial.first_new_kept)
  prove identical(@contents(), origin.contents())
  @recent.retain(stored => not trial.has_added(stored.word))
}

fn Trial.has_added(self, value: Word) -> Bool {
  if value.is_packed() { value.start() >= @first_new } else { value.position() >= @first_new_kept }
}

fn Page.clash(self, reason: Reason, take path: List<Size>, left: Term, right: Term) -> Clash? {
  (left_side, right_side) = (try @side(left, path), try @side(right, path))
  Clash { reason, path, left: left_side, right: right_side }
}

// Returns what's at the end of `path` in `whole`, resolved, unless that takes another page or has a
// long name.
fn Page.side(self, whole: Term, path: [Size]) -> Term? {
  var term = copy whole
  for position in path {
    if term is :unknown(variable) and @has(variable) {
      (_, word) = @follow(variable.slot())
      if not word.is_open() and not word.is_far() { term = @value(@widen(word)) }
    }

    :node(inner) = term else return none
    if inner.args[position].is_slow_to_copy() { return none }
    term = copy inner.args[position]
  }

  filled = try @fill_in(term)
  if filled.far.is_empty() { filled.term } else { none }
}

// A trial's writes may be undone, so they're only noted once it has succeeded.
fn Page.note_bindings(self, trial: Trial, edit histories: Histories) {
  for change in trial.trail {
    if not @word(change.slot).is_open() { histories.note(:now, @variable(change.slot).number) }
  }
}

// Finishes a trial that has succeeded. It may leave one bell for the caller to ring.
fn Shard.conclude(edit self, row: Size) -> Bell? {
  spec is_ready = (old self).can_conclude(row)
  claim only_flags_in(old self, self)
  claim wakes_once(old @waiting, @waiting, result)
  claim if is_ready { @knows_its_waiters() }
  claim if is_ready {
    every number, waiters in old @waiting {
      @has_handed_on(waiters, fate_on(old @pages, number), result)
    }
  }

  var unrung: Bell? = none
  for at in 0..@trial.trail.size {
    invariant only_flags_in(old self, self)
    invariant if is_ready {
      every number, _ in @waiting { @is_flagged(number) or (old self).will_find(number, row, at) }
    }

    invariant if is_ready {
      every number, waiters in old @waiting {
        if @waiting.has(number) and not (old self).is_unknown(number) {
          identical(@waiting.get(number), some(waiters))
        } else {
          @has_handed_on(waiters, fate_on(old @pages, number), unrung)
        }
      }
    }

    change = @trial.trail[at]
    word = @pages[row].word(change.slot)
    if word.is_open() {
      if word.has(touched_flag) { @confirm_mention(row, change.slot) }
    } else if change.before.has(waited_flag) {
      proof {
        same_fate(old self, self, row, change.slot)
        if is_ready {
          waiters_stay_in_page((old @pages)[row], @trial, change.slot, page_size)
        }
      }

      waiters = @hand_on(row, change.slot) else continue
      if unrung is none { unrung = waiters.wake_but_one() } else { waiters.wake() }
    }
  }

  unrung
}

// The new values that lead to a touched unknown are there to stay.
inline fn Shard.confirm_mention(edit self, row: Size, slot: Size) {
  proved require row < @pages.size and @pages[row].is_unknown(slot)
  claim only_flags_in(old self, self)

  word = @pages[row].word(slot)
  marked = word.minus(touched_flag).plus(mentioned_flag)
  prove marked.is_open() and marked.has(waited_flag) == word.has(waited_flag)
  @pages[row].set(slot, marked)
}

// Gives a variable's waiters to its heir. If it has a value, this returns them to be woken.
fn Shard.hand_on(edit self, row: Size, slot: Size) -> Waiters? {
  proved require row < @pages.size
    and slot < @pages[row].words.size
    and not @pages[row].is_unknown(slot)
  spec moved = (old @pages)[row].first.number + slot
  claim only_flags_in(old self, self) and not @waiting.has(moved)
  claim every number: Size {
    number == moved
      or ((old self).is_unknown(number) and @is_flagged(number))
      or identical(@waiting.get(number), (old @waiting).get(number))
  }

  claim every number, waiters in old @waiting {
    number == moved or @has_inherited_and_woken(number, waiters)
  }

  claim if (old @waiting).get(moved) is some(waiters) {
    match fate_on(old @pages, moved) {
      :asleep_on(heir) => @has_inherited_and_woken(heir, waiters)
      :woken => identical(result, some(waiters))
      :stranded | :unclear => true
    }
  }

  claim every bell: Bell {
    rings(bell) + (result?.count(bell) else 0) + listings(@waiting, bell)
      <= listings(old @waiting, bell)
  }

  proof same_fate(self, self, row, slot)
  @watches.report(@pages[row].variable(slot).number)
  waiters = try @waiting.swap_remove(@pages[row].variable(slot).number)
  (last, word) = @pages[row].follow(slot)
  if not word.is_open() { return waiters }
  @give_to_heir(@pages[row].variable(last), waiters)
  none
}

inline fn Page.change(edit self, edit trial: Trial, slot: Size, word: Word) {
  proved require if word.is_open() and @words.get(slot) is some(bits) {
    word.has_marks_of(Word { bits })
  }

  proved require if @words.get(slot) is some(bits) and Word { bits }.has(waited_flag) {
    trial.suits_waiters(self, word)
  }

  proved require word.is_open() or @contents().binding(word) is not none
  claim is_step(old self, old trial, self, trial)
  claim @words == (old @words).with_item_at(slot, u16.wrap(word.bits)) and word.bits < 1 << 16
  claim (old self).is_unknown(slot) and identical(@contents(), (old self).contents())

  before = @word(slot)
  if not before.is_open() { panic("only an unknown is ever written") }
  trial.trail.push(Change { slot: u32(slot), before })
  @set(slot, word)
}

// Follows the joins in this page, and returns the last variable's slot and word.
inline fn Page.follow(self, first: Size) -> (Size, Word) {
  claim result.0 < @words.size and result.1 == @word(result.0) and not result.1.is_joined()
  claim every solution: Solution {
    if solution.solves(self) { solution.equates(@shape_in(first), @shape_in(result.0)) }
  }

  claim if @last_in(first, page_size) is some(last) { result.0 == last }

  var slot = first, word = @word(first)
  while word.is_joined() {
    invariant slot < @words.size and word == @word(slot)
    invariant if @last_in(first, page_size) is some(last) { @last_in(slot, page_size) == last }

    proof if @last_in(slot, page_size) is not none {
      more_links_in_page(self, word.position(), page_size - 1)
    }

    slot = word.position()
    word = @word(slot)
  }

  (slot, word)
}

inline fn Page.top_of(edit self, edit trial: Trial, variable: Variable) -> Top {
  claim is_step(old self, old trial, self, trial)
  claim if succeeds { @agrees(trial, variable.shape(), @shape_of(result)) }
  claim keeps_unknowns(old self, self)

  if @has(variable) { return @top_in(edit trial, variable.slot()) }
  if variable.store != @first.store { fail Snag.too_hard }
  @top_of_far(edit trial, variable)
}

inline fn Page.top_in(edit self, edit trial: Trial, slot: Size) -> Top {
  claim is_step(old self, old trial, self, trial)
  claim if succeeds { @agrees(trial, @shape_in(slot), @shape_of(result)) }
  claim keeps_unknowns(old self, self)

  (last, word) = @follow(slot)
  proof solves_variable(self, last)
  if word.is_open() {
    if word.has(held_flag) { fail Snag.too_hard }
    return :open(last)
  }

  // allow(may-not-terminate): this follows a chain of joins, which ranks keep short.
  if word.is_far() {
    return @top_of_far(edit trial, @far(@far_heirs[word.position()]))
  }

  :value(@widen(word))
}

// Returns the top of the argument that starts at `at`, inside the packed value `whole`.
fn Page.top_at(edit self, edit trial: Trial, at: Size, whole: Word) -> Top {
  proved require @contents().has_terms(at, 1)
  claim is_step(old self, old trial, self, trial)
  claim if succeeds {
    @agrees(trial, (old self).contents().shape_at(at), @shape_of(result))
  }

  claim keeps_unknowns(old self, self)

  part = @parts[at]
  if part < page_size { return @top_in(edit trial, part) }
  if part == far_marker { return @top_of_far(edit trial, @far_at(at)) }
  :value(Word.packed(at).complete_if(whole.has(complete_flag) or @arity(part) == 0))
}

inline fn Page.meet(edit self, edit trial: Trial, left: Term, right: Term) fails Snag {
  claim is_step(old self, old trial, self, trial)
  claim if succeeds { @agrees(trial, left.shape(), right.shape()) }

  // allow(may-not-terminate): each node spends steps, and the trial fails when they run out.
  if left is :node(a) and right is :node(b) { return @meet_nodes(edit trial, a, b) }
  if left is :unknown(variable) { return @meet_variable(edit trial, variable, right) }
  if right is :unknown(variable) { return @meet_variable(edit trial, variable, left) }

  refuse_to_compare_if_long(left.top_name())
  if not is_same_leaf(left, right) { fail Snag.refused(:mismatch) }
}

fn Page.meet_nodes(edit self, edit trial: Trial, left: Node, right: Node) fails Snag {
  claim is_step(old self, old trial, self, trial)
  claim if succeeds { @agrees(trial, left.shape(), right.shape()) }

  @has_mixed_nodes =
    proof_only(@has_mixed_nodes or (left.id == right.id and left.shape() != right.shape()))
  if left.id == right.id { return }
  refuse_to_compare_if_long(left.name)
  if not left.has_shape_of(right) { fail Snag.refused(:mismatch) }
  trial.spend(steps_per_node + left.args.size)
  for at, arg in left.args {
    invariant is_step(old self, old trial, self, trial)
    invariant every i in 0..at { @agrees(trial, left.args[i].shape(), right.args[i].shape()) }

    @meet(edit trial, arg, right.args[at]) catch snag { fail trial.leave(at, snag) }
  }
}

fn Page.meet_variable(edit self, edit trial: Trial, left: Variable, right: Term) fails Snag {
  claim is_step(old self, old trial, self, trial)
  claim if succeeds { @agrees(trial, left.shape(), right.shape()) }

  @meet_top(edit trial, @top_of(edit trial, left), right)
}

inline fn Page.meet_top(edit self, edit trial: Trial, left: Top, right: Term) fails Snag {
  proved require @shape_of(left) is not none
  claim is_step(old self, old trial, self, trial)
  claim if succeeds { @agrees(trial, (old self).shape_of(left), right.shape()) }

  if right is :unknown(variable) {
    return @meet_tops(edit trial, left, @top_of(edit trial, variable))
  }

  match left {
    :open(slot) => @bind(edit trial, slot, @store(edit trial, right))
    :value(word) => @meet_value(edit trial, word, right)
    :far(number) => fail Snag.needs_value(@far(number))
  }
}

// `right` isn't a variable.
fn Page.meet_value(edit self, edit trial: Trial, left: Word, right: Term) fails Snag {
  proved require @contents().value(left) is not none
  claim is_step(old self, old trial, self, trial)
  claim if succeeds { @agrees(trial, @contents().value(left), right.shape()) }

  if not left.is_packed() { return @meet(edit trial, @value(left), right) }
  if not @starts_like(left.start(), right) { fail Snag.refused(:mismatch) }
  :node(inner) = right else return
  trial.spend(steps_per_node + inner.args.size)
  var at = left.start() + 1
  spec (stored, first) = (@contents(), at)
  for position, arg in inner.args {
    invariant is_step(old self, old trial, self, trial)
    invariant at == stored.skip(first, position)
    invariant every i in 0..position {
      @agrees(trial, stored.shape_at(stored.skip(first, i)), inner.args[i].shape())
    }

    proof argument_stays(stored, @contents(), first, inner.args.size, position)
    top = @top_at(edit trial, at, left)
    @meet_top(edit trial, top, arg) catch snag { fail trial.leave(position, snag) }
    proof argument_stays(stored, @contents(), first, inner.args.size, position)
    at = @end_of(at)
  }
}

inline fn Page.meet_tops(edit self, edit trial: Trial, left: Top, right: Top) fails Snag {
  proved require @shape_of(left) is not none, @shape_of(right) is not none
  claim is_step(old self, old trial, self, trial)
  claim if succeeds {
    @agrees(trial, (old self).shape_of(left), (old self).shape_of(right))
  }

  match (left, right) {
    (:open(a), :open(b)) => if a != b { @join(edit trial, a, b) }
    (:open(slot), :value(word)) | (:value(word), :open(slot)) => @bind(edit trial, slot, word)
    (:value(a), :value(b)) => if a != b { @meet_values(edit trial, a, b) }
    (:open(slot), :far(number)) | (:far(number), :open(slot)) =>
      @join_far(edit trial, slot, @far(number))
    (:far(a), :far(b)) if a == b => {}
    (:far(number), _) | (_, :far(number)) => fail Snag.needs_value(@far(number))
  }
}

fn Page.meet_values(edit self, edit trial: Trial, left: Word, right: Word) fails Snag {
  proved require @contents().value(left) is not none, @contents().value(right) is not none
  claim is_step(old self, old trial, self, trial)
  claim if succeeds {
    @agrees(trial, @contents().value(left), @contents().value(right))
  }

  if not left.is_packed() or not right.is_packed() {
    return @meet(edit trial, @value(left), @value(right))
  }

  var a = left.start(), b = right.start()
  part = @parts[a]
  if part != @parts[b] or (part == number_marker and @number_at(a) != @number_at(b)) {
    fail Snag.refused(:mismatch)
  }

  trial.spend(steps_per_node + @arity(part))
  (a, b) = (a + 1, b + 1)
  spec (stored, first_a, first_b, arity) = (@contents(), a, b, @arity(part))
  for position in 0..@arity(part) {
    invariant is_step(old self, old trial, self, trial)
    invariant a == stored.skip(first_a, position) and b == stored.skip(first_b, position)
    invariant every i in 0..position {
      @agrees(
        trial,
        stored.shape_at(stored.skip(first_a, i)),
        stored.shape_at(stored.skip(first_b, i)),
      )
    }

    proof argument_stays(stored, @contents(), first_a, arity, position)
    top_a = @top_at(edit trial, a, left)
    proof argument_stays(stored, @contents(), first_b, arity, position)
    top_b = @top_at(edit trial, b, right)
    @meet_tops(edit trial, top_a, top_b) catch snag { fail trial.leave(position, snag) }
    proof argument_stays(stored, @contents(), first_a, arity, position)
    proof argument_stays(stored, @contents(), first_b, arity, position)
    (a, b) = (@end_of(a), @end_of(b))
  }
}

// This goes by rank, as `Draft.join` does. The heir takes on the other's flags.
fn Page.join(edit self, edit trial: Trial, a: Slot, b: Slot) {
  proved require @is_unknown(a), @is_unknown(b)
  claim is_step(old self, old trial, self, trial)
  claim @agrees(trial, @shape_in(a), @shape_in(b))

  // Whichever is left as an unknown has the marks of both.
  claim every heir in [a, b] {
    if @is_unknown(heir) {
      @word(heir).has_marks_of((old self).word(a)) and @word(heir).has_marks_of((old self).word(b))
    }
  }

  (rank_a, rank_b) = (@word(a).rank(), @word(b).rank())
  (heir, other) = if rank_a > rank_b or (rank_a == rank_b and a < b) { (a, b) } else { (b, a) }
  merged = @word(heir).plus(@word(other).flags())
  @change(edit trial, heir, if rank_a == rank_b { merged.with_next_rank() } else { merged })
  @change(edit trial, other, Word.at(joined_kind, heir))
  proof solves_variable(self, other)
}

inline fn Page.bind(edit self, edit trial: Trial, slot: Slot, value: Word) {
  proved require @contents().value(value) is not none
  claim is_step(old self, old trial, self, trial)
  claim if succeeds { @agrees(trial, @shape_in(slot), @contents().value(value)) }

  may_contain = not value.has(complete_flag) and @word(slot).has(mentioned_flag | touched_flag)
  checked = if may_contain { @search(edit trial, slot, value) } else { value }
  proof flag_is_ignored(@contents(), value)
  @change(edit trial, slot, @narrow(checked))
  proof solves_variable(self, slot)
}

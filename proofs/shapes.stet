// Lemmas about packed terms.

part of dataflow

proof fn skips_add_up(contents: Contents, at: Int, first: Int, more: Int) {
  require 0 <= at,
    0 <= first,
    0 <= more,
    contents.has_terms(at, first) or contents.has_terms(at, first + more)
  decreases max(contents.parts.size - at, 0)
  claim contents.skip(contents.skip(at, first), more) == contents.skip(at, first + more)
}

proof fn has_each_term(contents: Contents, at: Int, count: Int, n: Int) {
  require contents.has_terms(at, count), 0 <= n < count
  claim contents.has_terms(at, n) and contents.has_terms(contents.skip(at, n), 1)
  claim contents.skip(contents.skip(at, n), 1) == contents.skip(at, n + 1)
}

proof fn end_stays(before: Contents, after: Contents, at: Int, count: Int) {
  require before.grows_to(after), before.has_terms(at, count)
  claim after.skip(at, count) == before.skip(at, count)
}

proof fn shape_stays(before: Contents, after: Contents, at: Int) {
  require before.grows_to(after), before.has_terms(at, 1)
  decreases before.parts.size - at
  claim after.shape_at(at) == before.shape_at(at)

  if before.parts[at] >= first_symbol {
    arity = before.symbols[before.parts[at] - first_symbol].arity
    prove every n in 0..arity {
      after.shape_at(after.skip(at + 1, n)) == before.shape_at(before.skip(at + 1, n))
    } by {
      has_each_term(before, at + 1, arity, n)
      end_stays(before, after, at + 1, n)
      shape_stays(before, after, before.skip(at + 1, n))
    }
  }
}

proof fn terms_stay(before: Contents, after: Contents, at: Int, count: Int) {
  require before.grows_to(after), before.has_terms(at, count)
  claim after.skip(at, count) == before.skip(at, count)
  claim every n in 0..count {
    after.shape_at(after.skip(at, n)) == before.shape_at(before.skip(at, n))
  }
}

// Of the `count` terms at `first`, this is about the one at `position`.
proof fn argument_stays(before: Contents, after: Contents, first: Int, count: Int, position: Int) {
  require before.grows_to(after), before.has_terms(first, count), 0 <= position < count

  spec at = before.skip(first, position)
  claim after.has_terms(at, 1) and after.skip(at, 1) == before.skip(first, position + 1)
  claim after.shape_at(at) == before.shape_at(at)

  has_each_term(before, first, count, position)
  end_stays(before, after, at, 1)
  shape_stays(before, after, at)
}

proof fn value_stays(before: Contents, after: Contents, word: Word) {
  require before.grows_to(after), before.value(word) is not none

  about before.value(word), after.value(word)
  claim after.value(word) == before.value(word)

  if word.is_packed() {
    end_stays(before, after, word.start(), 1)
    shape_stays(before, after, word.start())
  }
}

proof fn flag_is_ignored(contents: Contents, word: Word) {
  claim contents.value(word.plus(complete_flag)) == contents.value(word)
}

proof fn binding_stays(before: Contents, after: Contents, word: Word) {
  require before.grows_to(after), before.binding(word) is not none

  about before.binding(word), after.binding(word)
  claim after.binding(word) == before.binding(word)
}

proof fn kept_bindings_read_the_same(before: [Page], after: [Page]) {
  require keeps_bindings(before, after)

  about reads_the_same(before, after)
  claim reads_the_same(before, after)
}

// What the store has for each variable, and how to follow one to the top of its value.

part of dataflow

// A `:held` variable is an unknown that a commit has locked.
type Cell = unknown(Standing) | held(Standing, Owner) | joined(Variable) | bound(Binding)

// What the store knows about an unknown. It only ever grows.
type Standing {
  // Joins are by rank, which stands for the length of the longest chain that ends at the unknown.
  rank: u8 = 0,
  // This is true if any value leads to the unknown, or any variable in another page. Most unknowns
  // are bound before that happens, and then the occurs check needn't look inside other values.
  is_mentioned: Bool = false,
  // See exports.stet. An exported unknown is also mentioned.
  is_exported: Bool = false,
}

// `is_complete` says that no unknown is left under the value, so an occurs check can skip it.
type Binding { value: Term, is_complete: Bool }
  claim @value is not :unknown(_)

// A Cell without its value, which would have to be unpacked.
type Link = unknown | held(Owner) | joined(Variable) | bound

// Returns what's known of the top of `term` now, without waiting. That's `:unknown` only if it has
// no value yet. A node's arguments are left as they are.
pub fn peek(term: Term) -> Term uses Store, tasks {
  :unknown(variable) = term else return term
  match find_end(variable) {
    :unknown(last) => :unknown(last)
    :bound(binding) => unboxed(binding.value)
  }
}

// Where a chain of joined variables leads.
type End = unknown(Variable) | bound(Binding)

fn find_end(first: Variable) -> End {
  var variable = first
  loop {
    match variable.read() {
      :unknown(_) | :held(_, _) => return :unknown(variable)
      :joined(next) => variable = next
      :bound(binding) => return :bound(binding)
    }
  }
}

// Like `peek`, but returns none in place of a value, which spares it from unpacking one.
fn unknown_of(term: Term) -> Variable? {
  :unknown(first) = term else return none
  var variable = first
  loop {
    match Store.link(variable.shard(), variable) {
      :unknown => return variable
      :held(owner) => if not variable.try_settle(owner) { return variable }
      :joined(next) => variable = next
      :bound => return none
    }
  }
}

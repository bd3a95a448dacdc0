// A name can be any length, so a long one is never copied or compared under a shard's lock. Trials
// and `Page.fill_in` run under one, so they leave a term to a draft before they'd do either.
//
// - Copying a Term shares a node, but copies an atom's text. They ask `is_slow_to_copy` first.
// - Comparing a term's top, or building it again, goes through its name. They ask `is_long` first.
//
// The store still has to take in and give out values under its locks. So drafts and the store hold
// a long atom in a *box*, which is a node with its name and no arguments. No caller ever gets one.
// A box has a long name too, so a trial never takes it for a real node.

part of dataflow

// It's one that's too heavy to be packed.
fn is_long(name: Str) -> Bool { weight_of(name) > max_packed_weight }

// Returns the name at the term's top. That of a variable or a number is empty.
inline fn Term.top_name(self) -> Str {
  match self {
    :atom(name) => name
    :node(top) => top.name
    :unknown(_) | :number(_) => ""
  }
}

fn Term.is_slow_to_copy(self) -> Bool { self is :atom(name) and is_long(name) }

// A trial calls this with just one of the two names that it's going to compare. If that's short and
// the other is long, their sizes differ. So they're quickly found not to match, which is the right
// answer even if the other is a box's.
inline fn refuse_to_compare_if_long(name: Str) fails Snag {
  if is_long(name) { fail Snag.too_hard }
}

// Returns the term in a form that's quick to copy.
fn boxed(take term: Term) -> Term uses Store {
  claim result.shape() == (old term).shape()

  match take term {
    :atom(name) if is_long(name) => :node(Frozen.of(Node(name, [], Store.new_node_id(spare_key))))
    other => other
  }
}

fn unboxed(take term: Term) -> Term {
  if term is :node(top) and top.args.is_empty() { :atom(top.name) } else { term }
}

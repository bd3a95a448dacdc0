// A name can be any length, so a long one is never copied or compared under a shard's lock.
//
// Copying a Term shares a node, but copies an atom's text. So drafts and the store hold a long atom
// in a *box*, which is a node with its name and no arguments. No caller ever gets one.

part of dataflow

// It's one that's too heavy to be packed.
fn is_long(name: Str) -> Bool { weight_of(name) > max_packed_weight }

fn Term.is_long_atom(self) -> Bool { self is :atom(name) and is_long(name) }

// This is true of a box too.
fn Term.has_long_name(self) -> Bool {
  @is_long_atom() or (self is :node(top) and is_long(top.name))
}

fn boxed(take term: Term) -> Term uses Store {
  claim result.shape() == (old term).shape()

  match take term {
    :atom(name) if is_long(name) => {
      (id, weight) = (Store.new_node_id(spare_key), u32(min(weight_of(name), heaviest)))
      :node(Frozen.of(Node { name, args: [], id, newest: no_variable, weight }))
    }
    other => other
  }
}

fn unboxed(take term: Term) -> Term {
  if term is :node(top) and top.args.is_empty() { :atom(top.name) } else { term }
}

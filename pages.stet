// A page holds variables whose numbers are next to each other, with their values.

part of dataflow

const page_size = 4096

// A variable's position in its page.
type Slot = Int where 0 <= it < page_size

// A variable's cell, in the form that a page stores. Its low bits give its kind, and the rest are:
// - `open`: its rank and flags, as it's an unknown.
// - `joined`: the slot of the variable that it's joined to.
// - `far`: where `Page.parts` has the variable in another page that it's joined to.
// - `packed`: where its value starts in `Page.parts`.
// - `kept`: the position of its value in `Page.kept`.
type Word { bits: u32 }

const kind_bits = 0b111
const open_kind = 0
const joined_kind = 1
const far_kind = 2
const packed_kind = 3
const kept_kind = 4

// Only a value has this flag. It's `Binding.is_complete`.
const complete_flag = 1 << 3
const position_shift = 4

// Only an unknown has these. They say that it's a key of `Shard.holders` or `Shard.waiting`.
const held_flag = 1 << 3
const waited_flag = 1 << 4

// These hold an unknown's Standing.
const mentioned_flag = 1 << 5
const exported_flag = 1 << 6
const rank_shift = 8

// During a trial, this stands in for `mentioned_flag` on an unknown that only new values lead to.
const touched_flag = 1 << 7

fn Word.open(standing: Standing) -> Word {
  var word = Word { bits: u32(standing.rank) << rank_shift }
  if standing.is_mentioned { word = word.plus(mentioned_flag) }
  if standing.is_exported { word = word.plus(exported_flag) }
  word
}

fn Word.at(kind: u32, position: Size, is_complete: Bool = false) -> Word {
  flags: u32 = if is_complete { complete_flag } else { 0 }
  Word { bits: (u32(position) << position_shift) | flags | kind }
}

fn Word.kind(self) -> u32 { @bits & kind_bits }

fn Word.is_open(self) -> Bool { @kind() == open_kind }

fn Word.has(self, flags: u32) -> Bool { @bits & flags != 0 }

fn Word.plus(self, flags: u32) -> Word { Word { bits: @bits | flags } }

fn Word.minus(self, flags: u32) -> Word { Word { bits: @bits & ~flags } }

// Returns an unknown's flags.
fn Word.flags(self) -> u32 { @bits % (1 << rank_shift) }

fn Word.with_next_rank(self) -> Word { Word { bits: @bits + (1 << rank_shift) } }

fn Word.rank(self) -> u8 { u8(@bits >> rank_shift) }

fn Word.standing(self) -> Standing {
  Standing { rank: @rank(), is_mentioned: @has(mentioned_flag), is_exported: @has(exported_flag) }
}

fn Word.position(self) -> Size { @bits >> position_shift }

// `first` is the variable in slot 0.
type Page {
  first: Variable,
  words: List<Word> = [],
  parts: List<Part> = [],
  symbols: Symbols = Symbols(),
  kept: List<Term> = [],
  recent: List<Stored> = [],
}

fn Page.has(self, variable: Variable) -> Bool {
  variable.page() == @first.page() and variable.store == @first.store
}

fn Page.variable(self, slot: Size) -> Variable {
  Variable { ..@first, number: @first.number + slot }
}

// Returns the cell that `word` stands for. It doesn't say whether an unknown is held.
fn Page.cell(self, word: Word) -> Cell {
  if word.is_open() { return :unknown(word.standing()) }
  if @heir(word) is some(heir) { return :joined(heir) }
  :bound(Binding { value: @value(word), is_complete: word.has(complete_flag) })
}

// Returns the variable that `word` is joined to, if it is.
fn Page.heir(self, word: Word) -> Variable? {
  if word.kind() == joined_kind { return @variable(word.position()) }
  if word.kind() == far_kind { @far_at(word.position()) } else { none }
}

fn Page.value(self, word: Word) -> Term {
  if word.kind() == packed_kind { @unpack(word.position()) } else { @kept[word.position()] }
}

// Returns the word for `cell`, and stores what that refers to.
fn Page.add(edit self, cell: Cell) -> Word {
  match cell {
    :unknown(standing) => Word.open(standing)
    :held(standing, _) => Word.open(standing).plus(held_flag)
    :joined(heir) if @has(heir) => Word.at(joined_kind, heir.slot())
    :joined(heir) => @add_far(heir)
    :bound(binding) => @add_value(binding.value, binding.is_complete)
  }
}

fn Page.add_value(edit self, value: Term, is_complete: Bool) -> Word {
  if @find_recent(value) is some(word) { return Word.at(word.kind(), word.position(), is_complete) }
  word = if @pack(value) is some(start) {
    Word.at(packed_kind, start, is_complete)
  } else {
    @keep(value, is_complete)
  }

  @note_recent(value, word)
  word
}

fn Page.add_far(edit self, heir: Variable) -> Word {
  @push_marked(far_marker, heir.number)
  Word.at(far_kind, @parts.size - marked_size)
}

fn Page.keep(edit self, take value: Term, is_complete: Bool) -> Word {
  @kept.push(value)
  Word.at(kept_kind, @kept.size - 1, is_complete)
}

// A page remembers the last few nodes of some size that it has stored. So many variables can be
// bound to one of them, and it's only packed, or has its unknowns marked, once.
type Stored { id: NodeId, word: Word }

const recent_count = 4
const min_recent_weight = 12

inline fn Page.find_recent(self, value: Term) -> Word? {
  :node(root) = value else return none
  if root.weight < min_recent_weight { return none }
  @recent.first_where(stored => stored.id == root.id)?.word
}

inline fn Page.note_recent(edit self, value: Term, word: Word) {
  :node(root) = value else return
  if root.weight < min_recent_weight { return }
  if @recent.size == recent_count { _ = @recent.remove(0) }
  @recent.push(Stored { id: root.id, word })
}

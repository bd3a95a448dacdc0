// A page holds variables whose numbers are next to each other, with their values.

part of dataflow

const page_size = 4096

// A variable's position in its page.
type Slot = Int where 0 <= it < page_size

// A variable's cell, in the form that a page stores. Its low bits give its kind, and the rest are:
// - `open`: its rank and flags, as it's an unknown.
// - `joined`: the slot of the variable that it's joined to.
// - `far`: the position in `Page.far_heirs` of the variable in another page that it's joined to.
// - `wide`: the position in `Page.wide` of its real word, which is `packed` or `kept`.
// - `kept`: the position of its value in `Page.kept`. It's never in a cell, so it has `wide`'s
//   bits.
// - `packed`: where its value starts in `Page.parts`. This kind takes fewer bits than the others,
//   so that in most pages every such word fits in a cell's 16.
type Word { bits: u32 }

const kind_bits = 0b1110
const open_kind = 0b0000
const joined_kind = 0b0100
const far_kind = 0b1000
const wide_kind = 0b1100
const kept_kind = wide_kind
const position_shift = 4

const packed_flag = 0b10
const start_shift = 2

// Only a value has this flag. It's `Binding.is_complete`.
const complete_flag = 0b1

// Only an unknown has these. They say that it's a key of `Shard.holders` or `Shard.waiting`.
const held_flag = 1 << 4
const waited_flag = 1 << 5

// During a trial, this stands in for `mentioned_flag` on an unknown that only new values lead to.
const touched_flag = 1 << 6

// These hold an unknown's Standing.
const mentioned_flag = 1 << 7
const exported_flag = 1 << 8
const rank_shift = 9

fn Word.open(standing: Standing) -> Word {
  var word = Word { bits: u32(standing.rank) << rank_shift }
  if standing.is_mentioned { word = word.plus(mentioned_flag) }
  if standing.is_exported { word = word.plus(exported_flag) }
  word
}

fn Word.at(kind: u32, position: Size) -> Word {
  Word { bits: (u32(position) << position_shift) | kind }
}

fn Word.packed(start: Size) -> Word { Word { bits: (u32(start) << start_shift) | packed_flag } }

fn Word.complete_if(self, is_complete: Bool) -> Word {
  if is_complete { @plus(complete_flag) } else { self }
}

fn Word.is_open(self) -> Bool { @bits & kind_bits == open_kind }

fn Word.is_joined(self) -> Bool { @bits & kind_bits == joined_kind }

fn Word.is_far(self) -> Bool { @bits & kind_bits == far_kind }

fn Word.is_packed(self) -> Bool { @has(packed_flag) }

fn Word.has(self, flags: u32) -> Bool { @bits & flags != 0 }

fn Word.plus(self, flags: u32) -> Word { Word { bits: @bits | flags } }

fn Word.minus(self, flags: u32) -> Word { Word { bits: @bits & ~flags } }

// Returns an unknown's flags.
fn Word.flags(self) -> u32 { @bits % (1 << rank_shift) }

fn Word.with_next_rank(self) -> Word { Word { bits: @bits + (1 << rank_shift) } }

fn Word.rank(self) -> u8 { u8(@bits >> rank_shift) }

fn Word.standing(self) -> Standing {
  Standing { rank: @rank(), is_mentioned: @has(mentioned_flag), is_exported: @has(exported_flag) }
}

fn Word.position(self) -> Size { @bits >> position_shift }

fn Word.start(self) -> Size { @bits >> start_shift }

// `first` is the variable in slot 0.
type Page {
  first: Variable,
  words: List<u16> = [],
  far_heirs: List<Size> = [],
  parts: List<Part> = first_parts,
  symbols: Symbols = Symbols(),
  // The words that don't fit in a cell. Each variable has at most one, so its position does fit.
  wide: List<Word> = [],
  // The values that aren't packed.
  kept: List<Term> = [],
  recent: List<Stored> = [],
  // `node` gives each node a new id, but a proof can't know that. This would become true if the
  // page ever took two different nodes for one, because they had the same id.
  has_mixed_nodes: ProofOnly<Bool> = proof_only(false),
}
  claim @first.slot() == 0
  claim has_first_parts(@parts)
  claim @contents().backs(@words, @recent)

// No word points at something that isn't there, and each recent node's word stands for that node.
spec fn Contents.backs(self, words: [u16], recent: [Stored]) -> Bool {
  (every bits in words {
    Word { bits }.is_open() or @binding(Word { bits }) is not none
  }) and every stored in recent { @value(stored.word) == some(stored.shape) }
}

inline fn Page.word(self, slot: Size) -> Word { Word { bits: @words[slot] } }

inline fn Page.set(edit self, slot: Size, word: Word) {
  proved require word.is_open() or @contents().binding(word) is not none

  @words[slot] = u16(word.bits)
}

fn Page.mark_complete(edit self, slot: Size) {
  claim identical(self, Page { ..old self, words: @words }) and @words.size == old @words.size
  claim every at, bits in old @words {
    @words[at] == bits
      or (not Word { bits }.is_open()
        and not Word { bits: @words[at] }.is_open()
        and @contents().binding(Word { bits: @words[at] }) == @contents().binding(Word { bits }))
  }

  word = @word(slot)
  if word.is_open() { panic("only a value is ever complete") }
  proof flag_is_ignored(@contents(), word)
  @set(slot, word.plus(complete_flag))
}

// Returns a word for the same value that fits in a cell.
inline fn Page.narrow(edit self, value: Word) -> Word {
  proved require @contents().value(value) is not none
  claim @contents().binding(result) == (old self).contents().value(value)

  if value.is_packed() and value.bits >> 16 == 0 { return value }
  @wide.push(value)
  Word.at(wide_kind, @wide.size - 1).complete_if(value.has(complete_flag))
}

// Undoes `narrow`.
inline fn Page.widen(self, value: Word) -> Word {
  if value.is_packed() { value } else { @wide[value.position()] }
}

fn Page.has(self, variable: Variable) -> Bool {
  variable.page() == @first.page() and variable.store == @first.store
}

fn Page.variable(self, slot: Size) -> Variable {
  Variable { ..@first, number: @first.number + slot }
}

// Returns the cell that `word` stands for. It doesn't say whether an unknown is held.
fn Page.cell(self, word: Word) -> Cell {
  proved require word.is_open() or @contents().binding(word) is not none
  claim @contents().binding(word) == result.binding()
  claim result is not :held(_, _)
  claim if word.is_open() { result.has_marks_in(word) }

  if word.is_open() { return :unknown(word.standing()) }
  if @heir(word) is some(heir) { return :joined(heir) }
  :bound(Binding { value: @value(@widen(word)), is_complete: word.has(complete_flag) })
}

// Returns the variable that `word` is joined to, if it is.
fn Page.heir(self, word: Word) -> Variable? {
  if word.is_joined() { return @variable(word.position()) }
  if word.is_far() { @far(@far_heirs[word.position()]) } else { none }
}

fn Page.value(self, word: Word) -> Term {
  proved require @contents().value(word) is not none
  claim @contents().value(word) == result.shape()

  if word.is_packed() { @unpack(word.start()) } else { @kept[word.position()] }
}

// Returns the word for `cell`, and stores what that refers to.
fn Page.add(edit self, cell: Cell) -> Word {
  claim only_stores(old self, self)
  claim result.is_open() == (cell.binding() is none)
  claim result.is_open() or @contents().binding(result) is not none
  claim if cell.is_for(@first.store) and not @has_mixed_nodes {
    @contents().binding(result) == cell.binding()
  }

  claim if result.is_open() { result.has(held_flag) == (cell is :held(_, _)) }
  claim if result.is_open() { cell.has_marks_in(result) }

  match cell {
    :unknown(standing) => Word.open(standing)
    :held(standing, _) => Word.open(standing).plus(held_flag)
    :joined(heir) if @has(heir) => Word.at(joined_kind, heir.slot())
    :joined(heir) => @add_far(heir)
    :bound(binding) => @narrow(@add_value(binding.value, binding.is_complete))
  }
}

fn Page.add_value(edit self, value: Term, is_complete: Bool) -> Word {
  proved require value is not :unknown(_)
  claim only_stores(old self, self)
  claim @is_faithful(@contents().value(result), value.shape())

  if @find_recent(value) is some(word) {
    proof flag_is_ignored(@contents(), word)
    return word.complete_if(is_complete)
  }

  word = if @pack(value) is some(start) {
    Word.packed(start).complete_if(is_complete)
  } else {
    @keep(value, is_complete)
  }

  @note_recent(value, word)
  word
}

fn Page.add_far(edit self, heir: Variable) -> Word {
  if @far_heirs.last() != heir.number { @far_heirs.push(heir.number) }
  Word.at(far_kind, @far_heirs.size - 1)
}

fn Page.keep(edit self, take value: Term, is_complete: Bool) -> Word {
  @kept.push(value)
  Word.at(kept_kind, @kept.size - 1).complete_if(is_complete)
}

// A page remembers the last few nodes of some size that it has stored. So many variables can be
// bound to one of them, and it's only packed, or has its unknowns marked, once.
type Stored { id: NodeId, word: Word, shape: ProofOnly<Shape> }

const recent_count = 4
const min_recent_weight = 12

inline fn Page.find_recent(edit self, value: Term) -> Word? {
  claim only_stores(old self, self) and identical(@contents(), (old self).contents())
  claim if result is some(word) { @is_faithful(@contents().value(word), value.shape()) }

  :node(root) = value else return none
  if root.weight < min_recent_weight { return none }
  @has_mixed_nodes = proof_only(
    @has_mixed_nodes
      or any stored in @recent { stored.id == root.id and stored.shape != root.shape() }
  )
  @recent.first_where(stored => stored.id == root.id)?.word
}

inline fn Page.note_recent(edit self, value: Term, word: Word) {
  proved require @contents().value(word) == some(value.shape())

  :node(root) = value else return
  if root.weight < min_recent_weight { return }
  if @recent.size == recent_count { _ = @recent.remove(0) }
  @recent.push(Stored { id: root.id, word, shape: proof_only(value.shape()) })
}

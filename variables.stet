// A variable is only a number, which says where in the store its cell is.

part of dataflow

// A variable's identity. It can be compared, and used as the key of a Map.
pub type Variable { store: StoreId, number: Size }

Variable is Equal

type StoreId = tasks.Notify

// Pages are numbered across the shards in turn.
type PageNumber { value: Size }

fn PageNumber.shard(self) -> Int { @value % shard_count }

// Returns the page's position in its shard.
fn PageNumber.row(self) -> Size { @value / shard_count }

fn page_of(number: Size) -> PageNumber { PageNumber { value: number / page_size } }

fn Variable.page(self) -> PageNumber { page_of(@number) }

internal fn Variable.shard(self) -> Int { @page().shard() }

fn Variable.row(self) -> Size { @page().row() }

// Returns the position of the variable's block in its shard.
fn Variable.block(self) -> Size { (@row() * page_size + @slot()) / block_size }

fn Variable.slot(self) -> Slot { @number % page_size }

// A Supply takes this many of a page's variables at a time.
const block_size = 64

// Makes variables. Give each thread or task one of its own, as in `var supply = Supply()`.
pub unique type Supply { last: Variable? }

pub fn Supply.new() -> Supply { Supply { last: none } }

// Returns a new unknown.
pub fn Supply.fresh(edit self) -> Term uses Store {
  variable = if @last is some(last) and (last.number + 1) % block_size != 0 {
    Variable { ..last, number: last.number + 1 }
  } else {
    Store.next_block(@shard_for_block())
  }

  @last = variable
  :unknown(variable)
}

// A Supply stays in one shard until it has filled a page. So the variables that a thread made last
// are together, and mostly apart from other threads'.
fn Supply.shard_for_block(self) -> Int {
  if @last is some(last) and last.slot() + 1 < page_size { return last.shard() }
  Store.next_shard(spare_key)
}

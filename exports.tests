with Store = new_store()

test "an unknown in another page is only asked about once" {
  (open, all) = (unknowns(1)[0], unknowns(30))
  expect needs_no_draft(
    () => for at in 0..30 by 3 {
      unify(all[at], list_of(all[at + 1]))
      unify(pair(all[at + 1], all[at + 2]), pair(list_of(open), open))
    }
  )

  expect Store.export.calls.size == 1
  expect resolve(pair(all[27], all[29])) == pair(list_of(list_of(open)), open)
}

test "a cycle is found through an unknown that has changed since it was exported" {
  far = unknowns(1)[0]
  [x, y, z] = unknowns(3) else panic("there are three")
  unify(x, list_of(far))
  unify(far, each(y, list_of(y), wide(y)))
  unify(y, each(z, list_of(z)))
  expect unify(z, list_of(each(x, far))) fails Clash { reason: :cycle, .. }
}

test "a cycle is found through a join that a draft made between pages" {
  x = unknowns(1)[0]
  [y, z] = unknowns(2) else panic("there are two")
  unify_on_draft(x, y)
  unify(z, list_of(y))
  expect clash_of(x, list_of(z))?.reason == :cycle
}

test "an unknown that has been bound since it was exported is compared by its value" {
  far = unknowns(1)[0]
  [x, y, z] = unknowns(3) else panic("there are three")
  unify(x, far)
  unify(far, list_of(:number(1)))
  unify(y, far)
  unify(each(x, y), list_of(z))
  expect peek(z) == :number(1)
  expect unify(y, :number(1)) fails Clash { reason: :mismatch, .. }
}

test "a trial moves to the page that has the unknown to bind" {
  [older, newer] = unknowns_in(:apart, 2) else panic("there are two")
  unify(newer, :number(1))
  unify(list_of(older), list_of(newer))
  expect Store.commit never called and Store.decide never called
  expect peek(older) == :number(1)
}

test "a stream of items from another page needs no drafts" {
  var writer = Writer(unknowns(1)[0])
  writer.send(:number(0))
  items = unknowns(3 * max_sightings)
  expect needs_no_draft(() => for item in items { writer.send(list_of(item)) })
}

test "comparing with a value from another page takes no room, if that binds nothing" {
  [near, far] = unknowns_in(:apart, 2) else panic("there are two")
  var page = Page { first: variable_of(near), words: [open_kind] }, trial = Trial {}
  value = list_of(:number(1))
  trial.learn([Sighting { variable: variable_of(far), top: value, is_complete: true }])
  expect page.try_unify(edit trial, far, value) is :agreed(_)
  expect page.parts == first_parts and page.symbols.all.is_empty()
}

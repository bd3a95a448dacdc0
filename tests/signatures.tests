// A user's program may rely on these, so they have to go on compiling.

import dataflow { DetachedEnrollment, Enrollment, Store, Supply, Team, Term, Writer, resolve }

with Store = dataflow.new_store()

fn discard(take enrollment: Enrollment) uses Store { _ = take enrollment }

fn carry<T: Plain + Copy>(value: T) -> T { value }

test "a detached enrollment is plain, and dropping an enrollment only uses the store" {
  team = Team()
  detached: DetachedEnrollment = carry(team.enroll("a").detach())
  discard(detached.attach())
  expect team.ask(0s).blocked.is_empty()
}

fn without_waiting<E>(act: nonblocking fn() fails E) fails E { act() }

test "code that can't wait may send, resolve and drop an enrollment, and an atom holds a Text" {
  var supply = Supply()
  (stream, name) = (supply.fresh(), "a".repeat(3))
  without_waiting(() => {
    var writer = Writer(stream)
    writer.send(Term.atom(name))
    writer.close()
    expect "{resolve(stream)}" == "cons(aaa, nil)"
    discard(Team().enroll("a", supply.fresh(), stream))
  })
}

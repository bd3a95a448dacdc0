// A user's program may rely on these, so they have to go on compiling.

import dataflow { DetachedEnrollment, Enrollment, Store, Team }

with Store = dataflow.new_store()

fn discard(take enrollment: Enrollment) uses Store { _ = take enrollment }

fn carry<T: Plain + Copy>(value: T) -> T { value }

test "a detached enrollment is plain, and dropping an enrollment only uses the store" {
  team = Team()
  detached: DetachedEnrollment = carry(team.enroll("a").detach())
  discard(detached.attach())
  expect team.ask(0s).blocked.is_empty()
}

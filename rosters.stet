// A roster has the workers of one team that haven't ended, and what each has said that it's doing.

part of dataflow

type Phase = enrolled | running | ended

// A worker's enrollment is `dropped` whether or not it was used.
type Event = started | finished | dropped

table next_phase(phase: Phase, event: Event) -> Phase {
  :enrolled | :started  => :running
  :enrolled | :dropped  => :ended
  _         | :finished => :ended
  _         | _         => phase
}

type Member { name: Text, phase: Phase = :enrolled }

// A worker's number is the version that enrolled it, so they're in order of enrollment.
type Roster { members: Map<Size, Member> = Map(), version: Size = 0 }

// A stretch of time in which all of a team's workers have ended.
type Lull { version: Size }

fn Roster.lull(self) -> Lull? {
  if @members.is_empty() { Lull { version: @version } } else { none }
}

// Returns the new worker's number.
fn Roster.enroll(edit self, take member: Member) -> Size {
  @version += 1
  @members[@version] = member
  @version
}

// Returns the phase that the worker was in.
fn Roster.handle(edit self, number: Size, take event: Event) -> Phase {
  edit member = @members.get(number) else return :ended
  (before, after) = (member.phase, next_phase(member.phase, event))
  if after == before { return before }
  member.phase = after
  @version += 1
  if after == :ended { _ = @members.swap_remove(number) }

  // A roster lasts as long as its store.
  if @members.is_empty() { @members.shrink_to_fit() }
  before
}

// Who waits how long for a variable that another call holds, before ending that call's attempt.
//
// Time is counted in looks at the attempt's record. An attempt asks for well over the time that it
// should need, and asks for more each time that it loses, so it gets through in the end. Most calls
// wait for as long as it asks. But a spin counts against a CPU limit, so two kinds cut that short.

part of dataflow

// The looks that an attempt asks for, in general and from Writers.
type Patience { looks: Size, writers_looks: Size }

// A fallback never waits for long. Nor does a Writer at first, but it has to in the end, or one
// that never stopped would keep a long call from returning.
type Haste = unhurried | writer | fallback

// This many looks take about a tenth of a millisecond, and that many take hours.
const brief_looks = 4096
const endless_looks = 1 << 40

// This many take well beyond the time that a draft spends on each variable that it reads.
const looks_per_read = 64

// What a loss multiplies each by. Writers start from less, and catch up after about five losses.
const growth_per_loss = 2
const writers_growth_per_loss = 8

fn Patience.new(looks: Size) -> Patience { Patience { looks, writers_looks: brief_looks } }

fn Patience.for_reads(reads: Size) -> Patience { Patience(looks_per_read * (reads + 1)) }

fn Patience.after_loss(self) -> Patience {
  Patience {
    looks: min(growth_per_loss * @looks, endless_looks),
    writers_looks: min(writers_growth_per_loss * @writers_looks, endless_looks),
  }
}

// Returns how many times a call looks at `rival`'s record before it ends that attempt. `waiter` is
// the call's own, if it has one. Haste never cuts the wait to less than the waiter asks for itself,
// so of two that keep meeting, one gets through.
fn looks_to_wait(waiter: Owner?, rival: Owner) -> Size {
  asked = rival.patience
  own = waiter else return asked.looks
  match own.haste {
    :unhurried => asked.looks
    :writer => min(asked.looks, max(own.patience.looks, asked.writers_looks))
    :fallback => min(asked.looks, max(own.patience.looks, brief_looks))
  }
}

// Paces a side job that only pays off in a long search. It waits at first, so that a short search
// does without it, and then takes a turn every few steps.

pub type Turns { wait: Size, gap: Size }

// The first turn comes after `wait` other steps, and each later one after `gap` more.
pub fn Turns.new(wait: Size, gap: Size) -> Turns { Turns { wait, gap } }

// Counts a step, and returns whether it's the side job's.
pub fn Turns.count_step(edit self) -> Bool {
  if @wait > 0 {
    @wait -= 1
    return false
  }

  @wait = @gap
  true
}

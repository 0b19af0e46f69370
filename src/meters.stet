// Keeps count of work that couldn't pause, until the steps after it have paid for it.

// About this many labels, tokens or letters can be read in the time that it takes to follow a link.
pub const reads_per_step = 32

// Comparing two texts takes about one more read for each run of this many bytes.
const bytes_per_read = 64

// Looking a text up in a set goes over its bytes more slowly, to hash them.
const bytes_per_hashed_read = 16

// The total stops at the largest Int, which is more than any budget could pay for.
pub type Meter { pub readonly reads: Int = 0 } where reads >= 0

pub fn Meter.new() -> Meter { Meter {} }

pub fn Meter.add_read(edit self) { @reads += 1 }

pub fn Meter.add_reads(edit self, count: Size) { @reads = @reads.saturating_add(count) }

// Charges for looking for a word among others. Only one of the same size has its bytes compared.
pub fn Meter.add_lookup(edit self, word: Str, among: [Text]) {
  @add_reads(among.size)
  if word.size < bytes_per_read { return }
  for other in among {
    if other.size == word.size { @add_reads(word.size / bytes_per_read) }
  }
}

pub fn Meter.add_hashing(edit self, text: Str) { @add_reads(text.size / bytes_per_hashed_read) }

pub fn Meter.add_steps(edit self, count: Size) {
  @reads = @reads.saturating_add(count * reads_per_step)
}

// Spends a step on the work that's owed, or returns false if there's less than a step of it. That
// much is let off, as part of the step that did it.
pub fn Meter.pay_step(edit self) -> Bool {
  claim if result { @reads == old @reads - reads_per_step } else { old @reads < reads_per_step }

  is_owed = @reads >= reads_per_step
  @reads = if is_owed { @reads - reads_per_step } else { 0 }
  is_owed
}

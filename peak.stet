// Decides when a Map should give back its spare room, which it never does by itself.

// A Map that's this small isn't worth shrinking, only to grow it again.
const small_size = 16

// The most entries that a Map has held since it last shrank. A Map doesn't say what room it has.
pub type Peak { size: Size = 0 }

pub fn Peak.new() -> Peak { Peak {} }

// Takes the Map's sizes before and after a change, and returns true if it should shrink now. That
// waits until three quarters of its entries have gone, so their removals pay for the time it takes.
pub fn Peak.should_shrink(edit self, before: Size, after: Size) -> Bool {
  peak = max(@size, before)
  is_mostly_spare = peak > small_size and after < peak / 4
  @size = if is_mostly_spare { after } else { peak }
  is_mostly_spare
}

// Limits the work on a tangled file, where nearly every face crosses thousands of others.
//
// Two searches each get the file's allowance: the hunt for faces that cut through each other, and
// the comparing of shells in nesting.stet. Neither spends a step until it knows of a shell that
// cuts through itself. Whatever then leaves work undone says that it `is_cut_short`, and passes
// that on: from a Hunt, a Nesting or an Overlap to a Defect, whose figures give the warning.
import ./surface { Surface }

// A file whose faces make up to this many triangles is always searched in full.
const most_in_small_file = 1200

// A step takes about as long as comparing two boxes. A larger file's allowance comes to about what
// it would take to search if it were sound.
const least_steps = 10_000_000
const steps_per_triangle = 300
const endless_steps = 1_000_000_000_000_000

pub type Allowance { steps_left: Int }

pub fn Allowance.new(steps: Int) -> Allowance { Allowance { steps_left: steps } }

pub fn Allowance.for_file(surface: Surface) -> Allowance {
  count = surface.faces.sum(outline => max(outline.size - 2, 0))
  if count <= most_in_small_file { return Allowance(endless_steps) }
  Allowance(least_steps + steps_per_triangle * count)
}

// This is for when one cut is all that's wanted.
pub fn Allowance.until_first_cut() -> Allowance { Allowance(0) }

pub fn Allowance.spend(edit self, steps: Int) { @steps_left -= steps }

pub fn Allowance.is_overdrawn(self) -> Bool { @steps_left < 0 }

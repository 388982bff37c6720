// Limits the work on a tangled file, where nearly every face crosses thousands of others.
import ./surface { Surface }

// A file whose faces make up to this many triangles is always searched in full.
const most_in_small_file = 1200

// A step takes about as long as comparing two boxes. A larger file's allowance comes to about what
// it would take to search if it were sound.
const least_steps = 10_000_000
const steps_per_triangle = 300
const endless_steps = 1_000_000_000_000_000

pub fn allowance_for(surface: Surface) -> Int {
  count = surface.faces.sum(outline => max(outline.size - 2, 0))
  if count <= most_in_small_file { endless_steps } else { least_steps + steps_per_triangle * count }
}

// A search for a shell's faces that cut or are cut. They're in no order, and may be there twice.
pub type Hunt {
  pub readonly faces: List<Size> = [],
  pub readonly steps_left: Int,
  pub readonly is_cut_short: Bool = false,
}
  // No shell passes for sound because its search was given up.
  claim if @is_cut_short { not @faces.is_empty() }

pub fn Hunt.new(steps: Int) -> Hunt { Hunt { steps_left: steps } }

pub fn Hunt.blame(edit self, faces: [Size]) { @faces.extend(faces) }

// A search asks this before each piece of work. It's free until a face has been blamed.
pub fn Hunt.gives_up(edit self, steps: Int) -> Bool {
  claim result == @is_cut_short

  if @faces.is_empty() { return false }
  @steps_left -= steps
  if @steps_left < 0 { @is_cut_short = true }
  @is_cut_short
}

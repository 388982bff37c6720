// A search for a shell's faces that cut or are cut.
import ./allowance { Allowance }

// The faces are in no order, and may be there twice. `allowance` is what's left for the next shell.
pub type Hunt {
  pub readonly faces: List<Size> = [],
  pub readonly allowance: Allowance,
  pub readonly is_cut_short: Bool = false,
}
  // No shell passes for sound because its search was given up.
  claim if @is_cut_short { not @faces.is_empty() }

pub fn Hunt.new(allowance: Allowance) -> Hunt { Hunt { allowance } }

pub fn Hunt.blame(edit self, faces: [Size]) { @faces.extend(faces) }

// A search asks this before each piece of work. It's free until a face has been blamed.
pub fn Hunt.gives_up(edit self, steps: Int) -> Bool {
  claim result == @is_cut_short

  if @faces.is_empty() { return false }
  @allowance.spend(steps)
  if @allowance.is_overdrawn() { @is_cut_short = true }
  @is_cut_short
}

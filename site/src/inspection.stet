// The file that's open, and what has been found in it.
import ./defects/report { Report }
import ./reading/source { Source }
import ./samples/samples { Sample }

// The distances, in meters, within which points can count as nearby.
pub const reaches = [0.0, 0.0001, 0.0005, 0.001, 0.002, 0.005, 0.01, 0.02, 0.05, 0.1]

// Map coordinates that are written just 1 mm apart can be a hair further once they're in binary.
const rounding_allowance = 1.001

pub var opened = Sample.chapel.open()
pub var reach_step = 3
pub var is_merging = false

live reach = reaches[@reach_step] * rounding_allowance
pub live as_written = Report.as_written(@opened.mesh, @reach)

pub live findings = if @is_merging {
  Report.merged(@opened.mesh, @reach, @as_written)
} else {
  @as_written
}

// Each file is first judged as it's written.
pub fn begin(take next: Source) {
  @opened = next
  @is_merging = false
}

pub fn set_merging(is_on: Bool) { @is_merging = is_on }

pub fn set_reach_step(step: Int) { @reach_step = step }

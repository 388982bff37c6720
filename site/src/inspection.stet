// The file that's open, and what has been found in it.
import ./defects/report { Report }
import ./reading/source { Source }
import ./samples/samples { Sample }

pub var opened = Sample.chapel.open()
pub live findings = Report.as_written(@opened.mesh, 0.001)

pub fn begin(take next: Source) { @opened = next }

// The file that's open, and what has been found in it.
import ./defects/report { Report }
import ./samples/samples { Sample }

pub var source = Sample.chapel.open()
pub live findings = Report.as_written(@source.mesh, 0.001)

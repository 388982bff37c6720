// Opens a dropped file or a sample, or says why it can't.
import ./inspection
import ./reading/source { Refusal, Source }
import ./samples/samples { Sample }
import ./viewpoint
import ./wording/defect_words { reason_text }

// This is far more than one building needs. A whole city would freeze the tab.
pub const most_megabytes = 5

pub var is_sample = true
pub var problem: Text? = none

// Views that keep something about one building use this as their key.
pub var count = 0

pub fn open_sample(sample: Sample) {
  open_files.stop()
  show(sample.open(), is_sample: true)
}

pub action open_files(files: List<File>) {
  restart if running

  if files.size > 1 {
    @problem = "That was {files.size} files. Open one building at a time."
  }

  [file] = files else return
  name = Files.name(file)
  if is_too_large(Files.size(file)) {
    @problem = "{name} is over {most_megabytes} MB. Export just the one building."
    return
  }

  bytes = await Files.read_bytes(file) else {
    @problem = "{name} couldn't be read."
    return
  }

  show(Source.read(name, bytes)) catch refusal { @problem = "{name} {refusal_text(refusal)}" }
}

pub fn is_too_large(byte_count: Int) -> Bool { byte_count > most_megabytes * 1_000_000 }

pub fn dismiss_problem() { @problem = none }

fn show(take next: Source, is_sample: Bool = false) {
  // Someone who has mended a file and dropped it again wants to look at the same spot.
  if is_sample or next.name != inspection.opened.name { viewpoint.start_over() }
  inspection.begin(next)
  @is_sample = is_sample
  @problem = none
  @count += 1
}

fn refusal_text(refusal: Refusal) -> Text {
  match refusal {
    :not_a_mesh => "has no points that this page can read. It takes OBJ and OFF text files."
    :wrong_counts => "doesn't have as many points and faces as its OFF header says."
    :numbered_points => "has points that seem to carry their own numbers, which must be taken off."
    :no_faces(none) => "has points but no faces."
    :no_faces(some(first)) => "has no usable faces. Line {first.line} {reason_text(first.reason)}."
  }
}

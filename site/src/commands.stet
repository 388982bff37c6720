// The keyboard's shortcuts, and the guide that lists them.
import widgets/shortcuts { Command }
import ./choosing
import ./inspection
import ./proposing
import ./viewpoint

pub type Action = next_defect | previous_defect | let_go | see_through | mend | strike | guide

pub const all: List<Command<Action>> = [
  Command { id: Action.next_defect, label: "Next defect", keys: "n" },
  Command { id: Action.previous_defect, label: "Previous defect", keys: "p" },
  Command { id: Action.let_go, label: "Let go of what's chosen", keys: "escape" },
  Command { id: Action.see_through, label: "Hidden edges", keys: "h" },
  Command { id: Action.mend, label: "Mend, or leave it", keys: "m" },
  Command { id: Action.strike, label: "In Mend, strike out the picked face", keys: "x" },
  Command { id: Action.guide, label: "This guide", keys: "?" },
]

pub var shows_guide = false
var listener = shortcuts.Listener()

pub fn press(event: KeyEvent) {
  if @listener.press(event, all) is some(wanted) { run(wanted) }
}

pub fn run(wanted: Action) {
  match wanted {
    :next_defect => choosing.step_through_defects(1)
    :previous_defect => choosing.step_through_defects(-1)
    :let_go => inspection.set_chosen(none)
    :see_through => viewpoint.toggle_see_through()
    :mend => proposing.toggle()
    :strike => proposing.strike_picked()
    :guide => @shows_guide = true
  }
}

pub fn close_guide() { @shows_guide = false }

// The page's frame: a bar, and panes for the findings, the drawing and the file.
import site
import uploads
import extra/panes { Pane, Panes }
import ./commands
import ./opening
import ./views/file_pane { FilePane }
import ./views/findings_pane { FindingsPane }
import ./views/guide { Guide }
import ./views/stage { Stage }
import ./views/top_bar { TopBar }

const config = site.Config { base: "./" }

// The style sheets change at the same width.
const wide_screen = "(min-width: 64rem)"

// In a small window, the file gives up some of its room to the drawing.
var layout = [
  Pane { label: "Findings", size: 380, least: 320 },
  Pane { label: "Drawing", least: 300 },
  Pane {
    label: "File",
    size: if Window.size().0 < 1280 { 260 } else { 370 },
    least: 240,
    collapses: true,
  },
]

var is_wide = Window.matches_media(wide_screen)

task follow_width {
  loop {
    await Window.wait_for(["resize"])
    @is_wide = Window.matches_media(wide_screen)
  }
}

view Page() {
  <uploads.DropZone
    class="app"
    on.files={opening.open_files(value)}
    on.keydown={commands.press(event)}
  >
    <TopBar/>
    <main>
      if @is_wide {
        <Panes panes={@layout}>
          view pane(index) { <PaneContents index={index}/> }
        </Panes>
      } else {
        // The drawing goes first, where it stays in sight while the rest scrolls.
        for index in [1, 0, 2] { <PaneContents index={index}/> }
      }
    </main>
    if commands.shows_guide { <Guide/> }
  </uploads.DropZone>
}

view PaneContents(index: Int) {
  match index {
    0 => <FindingsPane key={opening.count}/>
    1 => <Stage/>
    else => <FilePane key={opening.count}/>
  }
}

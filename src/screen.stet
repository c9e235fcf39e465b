// Questions about what a viewer would see.
import extra/tui

// Spacing is ignored, so that text that wraps onto the next row still counts.
pub fn shows(pane: tui.Pane, text: Str) -> Bool {
  without_spaces(pane.frame(0).text()).contains(without_spaces(text))
}

fn without_spaces(text: Str) -> Text { text.words().list().join("") }

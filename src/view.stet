// What the screen shows, and what each key does.
import extra/term_ui as ui
import ./bench { Bench }
import ./bench_view

const min_columns = 80
const min_rows = 24

pub fn show(edit bench: Bench) {
  ui.with_size((columns, rows) => {
    if columns < min_columns or rows < min_rows {
      ui.text("Find the Dead Stage needs {min_columns} columns and {min_rows} rows.")
      quit_key()
    } else {
      bench_view.show(edit bench)
      if bench.prompt is :next_action { quit_key() }
      bench_view.handle_typing(edit bench)
    }

    ui.key_help()
  })
}

fn quit_key() {
  if ui.is_pressed(:char('q'), help: "quit") { ui.quit() }
}

// The coach's lines on the bench.
import extra/term_ui as ui
import ./chart { Chart, max_bars }
import ./coach { Progress }
import ./job { Step }
import ./judge
import ./questions { Request }
import ./radio { Fault, Radio }
import ./suspects_view { answer, suspects_line, verdict_line }
import ./widgets { bold, dim }
import ./words { test_text }

pub fn show(radio: Radio, steps: [Step], progress: Progress, request: Request?) {
  ui.column(padding: (1, 0), () => {
    if progress.verdict is some(verdict) {
      verdict_line(verdict, progress.before, progress.after)
      suspects_line(radio, progress.after, " left")
    } else {
      ui.label(
        "The coach knows only your readings. Press h for a hint, or v about a valve.",
        style: dim,
      )
      suspects_line(radio, progress.after, "")
    }

    match request {
      some(:hint) => hint(radio, progress.after)
      some(:about(block)) => answer(radio, steps, block)
      none => {}
    }
  })
}

// The bars go beside the words, since the bench has no more rows to spare than they take.
fn hint(radio: Radio, suspects: [Fault]) {
  chart = Chart.new(radio, suspects, judge.best_step(radio, suspects))
  ui.row(height: :fixed(max_bars), gap: 2, () => {
    ui.column(width: :fill, () => {
      ui.label("Hint: {test_text(radio, chart.test)}", style: bold)
      chart.show_average()
    })

    ui.column(width: :fill, () => chart.show_bars())
  })
}

// The top of the screen: the launch mass and the launch margin, or why there aren't any.
import extra/term_ui as ui
import extra/tui { Run, Style }
import ./budget { Budget, flagged_heading }
import ./units { Percentage, kilograms }
import ./worksheet { Worksheet }

pub const alarm = Style { color: :red, bold: true }
const strong = Style { bold: true }
const gap = 2

pub fn show(worksheet: Worksheet, screen_width: Size) {
  ui.column(padding: (1, 0), () => match worksheet.outcome {
    :settled(budget) => show_budget(budget, screen_width - 2)
    :flagged(flag) => {
      ui.text(flagged_heading, style: alarm)
      ui.text(flag.explain(worksheet.design))
    }
  })
}

// If a line is wider than `width`, its figures wrap, and the passes or the bar are left out.
fn show_budget(budget: Budget, width: Int) {
  launch = budget.sizing.flight.launch
  mass = "Launch mass {kilograms(launch)} kg"
  passes = "settled in {budget.sizing.passes.with_noun("pass", "passes")}"
  if mass.size + gap + passes.size <= width {
    ui.row(() => {
      ui.label(mass, style: strong)
      ui.spacer()
      ui.label(passes, style: ui.theme().muted)
    })
  } else {
    ui.text(mass, style: strong)
  }

  launch_margin =
    budget.launch_margin else return ui.text("No margin yet: press c for the launcher's capacity")
  capacity = launch + launch_margin
  style = if launch_margin < 0 { alarm } else { Style { color: :green, bold: true } }
  runs: List<Run> = [
    Run { text: launch_margin_text(launch_margin, capacity), style },
    Run { text: " of {kilograms(capacity)} kg" },
  ]

  if tui.row_width(runs) + gap >= width { return ui.styled_text(runs) }
  ui.row(gap: gap, () => {
    ui.styled_text(runs, wraps: false)
    ui.progress_bar(launch, max(launch, capacity), style: style)
  })
}

fn launch_margin_text(launch_margin: Int, capacity: Int) -> Text {
  amount =
    "{if launch_margin < 0 { "OVER by" } else { "Margin" }} {kilograms(launch_margin.abs())} kg"
  if capacity == 0 { return amount }

  // Rounding never makes a margin look better than it is.
  rounding: Round = if launch_margin < 0 { :up } else { :down }
  percent = Percentage.from_ratio(launch_margin.abs() * 100, capacity, rounding) else return amount
  "{amount}, {percent}%"
}

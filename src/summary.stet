// The top of the screen: the launch mass and the margin, or why there aren't any.
import extra/term_ui as ui
import extra/tui { Run, Style }
import ./budget { Budget }
import ./units { Percentage, kilograms }
import ./worksheet { Worksheet }

pub const alarm = Style { color: :red, bold: true }
const strong = Style { bold: true }

pub fn show(worksheet: Worksheet) {
  ui.column(padding: (1, 0), () => match worksheet.outcome {
    :settled(budget) => show_budget(budget)
    :flagged(flag) => {
      ui.label("FLAGGED: no launch mass is claimed", style: alarm)
      ui.text(flag.explain(worksheet.design))
    }
  })
}

fn show_budget(budget: Budget) {
  launch = budget.sizing.flight.launch
  ui.row(gap: 2, () => {
    ui.label("Launch mass {kilograms(launch)} kg", style: strong)
    ui.spacer()
    ui.label(
      "settled in {budget.sizing.passes.with_noun("pass", "passes")}",
      style: ui.theme().muted,
    )
  })

  margin = budget.margin else return ui.label("No margin yet: press c for the launcher's capacity")
  capacity = launch + margin
  style = if margin < 0 { alarm } else { Style { color: :green, bold: true } }
  ui.row(gap: 2, () => {
    ui.styled_text(
      [
        Run { text: margin_text(margin, capacity), style },
        Run { text: " of {kilograms(capacity)} kg" },
      ],
      wraps: false,
    )
    ui.progress_bar(launch, max(launch, capacity), style: style)
  })
}

fn margin_text(margin: Int, capacity: Int) -> Text {
  amount = "{if margin < 0 { "OVER by" } else { "Margin" }} {kilograms(margin.abs())} kg"
  if capacity == 0 { return amount }

  // Rounding never makes a margin look better than it is.
  rounding: Round = if margin < 0 { :up } else { :down }
  percent = Percentage.from_ratio(margin.abs() * 100, capacity, rounding) else return amount
  "{amount}, {percent}%"
}

// The page that explains the game. Its numbers come from the rules themselves.
import extra/term_ui as ui
import extra/tui { Run, Style }
import ./almanac
import ./expedition
import ./notebook { interest_in, weight_of }
import ./traces { Sign }
import ./valley_view
import ./winter

const portrait = [
  `   ,-"""-.   `,
  `  / (o o) \  `,
  ` /| \_v_/ |\ `,
  `(_|       |_)`,
  `  (oo)-(oo)  `,
]

pub fn show() {
  ui.row(gap: 2, () => {
    ui.column(width: :fixed(13), () => for line in portrait { ui.label(line) })
    ui.column(width: :fill, () => {
      ui.label("JUST ENOUGH YETI", style: Style { bold: true, color: :cyan })
      ui.text(
        "You live off the pantry of the scientists who are hunting you. Survive {almanac.nights} nights. "
          + "Fresh evidence keeps their interest up, and at 0 they leave. But it also points to a "
          + "cave, and at {expedition.certainty} suspicion they search it. Keep it pointing anywhere but home."
      )
    })
  })

  ui.label("")
  for (swatch, meaning) in valley_view.legend() {
    ui.styled_text([swatch, Run { text: " {meaning}" }])
  }

  ui.label("            Interest  Suspicion  Hidden by  Points to the nearest cave", style: Style {
    dim: true,
  })

  evidence_row("Print", :print(:north), "{traces.print_depth} cm snow", "ahead of it")
  evidence_row("Brush mark", :brush_mark, "{traces.brush_mark_depth} cm snow", "in any direction")
  evidence_row("Photo", :photo(:north), "nothing", "ahead of you")
  ui.text(
    "Each counts once, and only if they reach it. Suspicion doubles within {notebook.doorstep} steps of the cave. "
      + "They follow fresh prints, but lose the trail at a gap of {expedition.tracking_range}."
  )

  ui.label("")
  ui.text(
    "Walk with the arrows, WASD or HJKL. Space takes out the broom, and then a step on snow takes "
      + "{winter.sweeping_time} paces of your {winter.night_length}. Get home by dawn, and press Enter to sleep."
  )
}

fn evidence_row(name: Str, sign: Sign, hidden_by: Str, direction: Str) {
  (interest, suspicion) = ("+{interest_in(sign)}", "+{weight_of(sign)}")
  ui.label(
    name.pad_end(12)
      + interest.pad_end(10)
      + suspicion.pad_end(11)
      + hidden_by.pad_end(11)
      + direction
  )
}

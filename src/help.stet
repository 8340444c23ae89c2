// The pages that explain the game. Their numbers come from the rules themselves.
import colors { ColorSupport }
import extra/term_ui as ui
import extra/tui { Run, Style }
import ./almanac
import ./expedition
import ./notebook { interest_in, weight_of }
import ./traces { Sign }
import ./valley_view { Swatch }
import ./watch { alarm_per_lantern, light_range }
import ./winter

const portrait = [
  `   ,-"""-.   `,
  `  / (o o) \  `,
  ` /| \_v_/ |\ `,
  `(_|       |_)`,
  `  (oo)-(oo)  `,
]

// `title` is what the other page calls this one.
pub table Page | title: Str {
  basics       | "previous page"
  watch        | "next page: the night watch"
}

pub fn Page.other(self) -> Page {
  if self is :basics { :watch } else { :basics }
}

pub fn show(page: Page, palette: ColorSupport) {
  match page {
    :basics => basics(palette)
    :watch => night_watch(palette)
  }
}

const title_style = Style { bold: true, color: :cyan }

fn basics(palette: ColorSupport) {
  ui.row(gap: 2, () => {
    ui.column(width: :fixed(13), () => for line in portrait { ui.label(line) })
    ui.column(width: :fill, () => {
      ui.label("JUST ENOUGH YETI", style: title_style)
      ui.text(
        "You live off the pantry of the scientists who are hunting you. Survive {almanac.nights} nights. "
          + "Fresh evidence keeps their interest up, and at 0 they leave. But it also points to a "
          + "cave, and at {expedition.certainty} suspicion they search it. Keep it pointing anywhere but home."
      )
    })
  })

  legend(palette, [:yeti, :camp, :round, :camera, :photo, :print, :brush_mark, :ice])
  ui.label("            Interest  Suspicion  Hidden by  Points to the nearest cave", style: Style {
    dim: true,
  })

  evidence_row("Print", :print(:north), "{traces.print_depth} cm snow", "ahead of it")
  evidence_row("Brush mark", :brush_mark, "{traces.brush_mark_depth} cm snow", "in any direction")
  evidence_row("Photo", :photo(:north), "nothing", "ahead of you")
  ui.text(
    "Each counts once, and only if they reach it. Suspicion doubles within {notebook.doorstep} steps of the cave. "
      + "They follow fresh prints, but lose the trail at a gap of {expedition.tracking_range}."
  )

  ui.label("")
  ui.text(
    "Walk with the arrows, WASD or HJKL. Space takes out the broom, and then a step on snow takes "
      + "{winter.sweeping_time} paces, not 1. Get home by dawn, and press Enter to sleep."
  )
  ui.label(night_lengths())
}

fn night_lengths() -> Text {
  short = List.filled_by(
    almanac.nights - almanac.long_nights,
    later => "{almanac.usual_paces(almanac.long_nights + later)}",
  )
  "Nights 1 to {almanac.long_nights} have {almanac.longest_night} paces, then {short.join(", ")}. Stock up in time."
}

fn night_watch(palette: ColorSupport) {
  ui.label("THE NIGHT WATCH", style: title_style)
  ui.text(
    "Their alarm rises by 1 after a night when you step into the camp, and falls by 1 after any "
      + "other. An alarm of {alarm_per_lantern} brings out one lantern, {2 * alarm_per_lantern} two, and {3 * alarm_per_lantern} three. Time your raid, or "
      + "live off your larder until they calm down."
  )

  ui.label("")
  legend(palette, [:lantern, :light])
  ui.label("")
  ui.text(
    "A lantern starts in the camp, and takes one step for each pace of yours: out to its camera, "
      + "back, and out again. The leftmost cameras get theirs first. There's always a way to raid "
      + "unseen, though it may leave no time to sweep. If the camp is too far for a short night, dawn "
      + "waits just long enough to walk there and back."
  )

  ui.label("")
  ui.label("Press . to wait for a pace. That leaves no mark, and sets off no camera.")
  ui.label("")
  ui.text(
    "You're seen if your spot is lit after a step or a wait, once the lanterns have moved. Only "
      + "the end of a sweep counts. Then undo, or bolt for home, unswept and empty-handed. A "
      + "sighting earns {expedition.sighting_interest} interest and casts no suspicion, but they look for your trail at that spot."
  )

  ui.label("")
  ui.text(
    "The panel's \"Under\" line lists the marks that the camp and the cameras hide, so /\\→B is a "
      + "print under the camp. \"Seen on\" is the mark under you, once seen."
  )
}

fn legend(palette: ColorSupport, swatches: [Swatch]) {
  for swatch in swatches {
    ui.styled_text([swatch.run(palette), Run { text: " {meaning(swatch)}" }])
  }
}

fn meaning(swatch: Swatch) -> Text {
  match swatch {
    :yeti => "You. Your den is the cave marked ⌂, and the ones marked ∩ are your decoys."
    :camp => "The camp. Step in to steal dinner. Each day it moves toward the top suspect."
    :round => "Their morning round. They examine all of it, and follow trails out of it."
    :camera => "A camera. It takes one photo a night, as you step onto a * around it."
    :photo => "A photo, which lies at its camera. It has a double arrow: ⇑ ⇒ ⇓ ⇐."
    :print => "A print that points to cave B. It's →b if they won't find it tomorrow."
    :brush_mark => "A brush mark, which is what sweeping leaves in place of a print."
    :ice => "Ice takes no prints, and nor does rock, ::. Pines, ▲▲, are in the way."
    :lantern => "A lantern, and the way that it will step next. It blocks nothing."
    :light =>
      "Its light reaches a {light_range}-step walk, so pines give shade. Caves are never lit."
  }
}

fn evidence_row(name: Str, sign: Sign, hidden_by: Str, direction: Str) {
  (interest, suspicion) = ("+{interest_in(sign)}", "+{weight_of(sign)}")
  ui.label(
    name.pad_end(12)
      + interest.pad_end(10)
      + suspicion.pad_end(11)
      + hidden_by.pad_end(11)
      + direction
  )
}

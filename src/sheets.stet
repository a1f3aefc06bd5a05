// The survey's results as CSV, for a spreadsheet or another program.
import csv
import ./fallbacks { Fallbacks }
import ./survey { Outcome, Resolved, path_in }

// Passes `add` a row for every combination. There may be millions, so they go a side at a time.
pub fn combinations<E>(fallbacks: Fallbacks, resolved: [Resolved], add: fn([u8]) fails E) {
  var sheet = csv.Writer.for_people(',', line_ending: :lf)
  sheet.write_row(["card", "side", "language", "edition", "screen", "result", "found_at", "file"])
  for each_side in resolved {
    side = each_side.side
    for at, view in fallbacks.views {
      outcome = each_side.outcomes[at] else continue
      sheet.write_row([
        side.card,
        side.facing.name,
        view.language,
        view.edition,
        view.screen,
        result_word(outcome),
        outcome.folder().map(folder => path_in(fallbacks.folders[folder], side)) else "",
        if outcome is :picture(_, file) { file } else { "" },
      ])
    }

    add(sheet.take_text())
  }
}

fn result_word(outcome: Outcome) -> Str {
  match outcome {
    :picture(_, _) => "ok"
    :missing(:absent) => "absent"
    :missing(:blocked(_, flaw)) => flaw.name
  }
}

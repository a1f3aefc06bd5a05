// The survey's results as CSV, for a spreadsheet or another program.
import csv
import ./findings { Findings }
import ./survey { Outcome, path_in }

pub fn work_list(found: Findings) -> Text {
  var sheet = csv.Writer.for_people(',', line_ending: :lf)
  sheet.write_row(["puts_right", "picture", "for", "caution"])
  for job in found.work.jobs {
    sheet.write_row([
      "{job.puts_right}",
      job.path,
      found.purpose(job),
      found.cautions(job).join("; "),
    ])
  }

  sheet.take_text()
}

// Passes `add` a row for every combination. There may be millions, so they go a side at a time.
pub fn combinations<E>(found: Findings, add: fn([u8]) fails E) {
  var sheet = csv.Writer.for_people(',', line_ending: :lf)
  sheet.write_row(["card", "side", "language", "edition", "screen", "result", "found_at", "file"])
  for each_side in found.resolved {
    side = each_side.side
    for at in found.covered {
      view = found.fallbacks.views[at]
      outcome = each_side.outcomes[at] else continue
      sheet.write_row([
        side.card,
        side.facing.name,
        view.language,
        view.edition,
        view.screen,
        result_word(outcome),
        outcome.folder().map(folder => path_in(found.fallbacks.folders[folder], side)) else "",
        if outcome is :picture(_, file) { file } else { "" },
      ])
    }

    add(sheet.take_text())
  }
}

fn result_word(outcome: Outcome) -> Str {
  match outcome {
    :picture(_, _) => "ok"
    :missing(:absent) => "absent"
    :missing(:blocked(_, flaw)) => flaw.name
  }
}

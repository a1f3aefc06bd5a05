// card-art CARDS FALLBACKS ART [--print WHAT] [--language NAME]
//
// Exits with 0 if the art passes, 1 if it doesn't, 2 if it couldn't be surveyed, and 3 if output
// was lost.
import cli
import io
import printf
import ./cards
import ./copies
import ./disk { ArtFolder }
import ./fallbacks { Mistake }
import ./findings { Findings }
import ./report
import ./sheets

// The survey changes nothing on the disk.
claim never uses files except [files.read]

// Works out which picture each card gets in every language, edition and screen size.
data Options {
  cards: cli.File,          // the card list, as CSV
  fallbacks: cli.File,      // the fallback order, as JSON
  art: cli.File,            // the folder that holds LANGUAGE/EXPANSION/RESOLUTION/
  print: Output = :report,  // what to print: all but the report are CSV
  language: Text?,          // survey only this language
}

type Output = report | work | combinations

Options is cli.Cli {
  cards as "CARDS",
  fallbacks as "FALLBACKS",
  art as "ART",
  print as "--print",
  language as "--language NAME"
}

fn mistake_in(file: cli.File, mistake: Mistake) -> Mistake {
  Mistake { message: "{file.path().display()}: {mistake.message}" }
}

fn run(options: Options) -> u8 {
  // What's surveyed is what was read, and the exit code and the output are that survey's.
  claim before findings.gather(listed, given_order, given_sides, _, _) {
    (last fallbacks.parse returned parsed and parsed == given_order)
      and (last cards.parse returned listed_sides and listed_sides == given_sides)
      and any ArtFolder.open returned opened { identical(opened.tree, listed) }
  }

  // No survey is made, so none passes, with a hidden deck that only one card names.
  claim before findings.gather(_, _, given_sides, _, _) {
    every side in given_sides { not cards.is_alone_in_deck(side, given_sides) }
  }

  // The language that's surveyed is the one that was asked for, and is one of the game's.
  claim before findings.gather(_, given_order, _, language, _) {
    language == options.language and if language is some(name) { given_order.languages.has(name) }
  }

  // No survey is made while a link hides a source's pictures.
  claim before findings.gather(listed, given_order, _, _, _) {
    every view in given_order.views {
      every source in view.sources { listed.nodes.get(source) is not some(:link(_)) }
    }
  }

  claim before print(printed, _) {
    last findings.gather returned gathered and identical(gathered, printed)
  }

  claim if succeeds and result != 3 {
    last print(printed, _) returned _ and result == if printed.passes() { 0 } else { 1 }
  }

  order = fallbacks.parse(io.read(options.fallbacks.path())) catch Mistake(mistake) {
    fail mistake_in(options.fallbacks, mistake)
  }

  sides = cards.parse(io.read_text(options.cards.path()), order) catch Mistake(mistake) {
    fail mistake_in(options.cards, mistake)
  }

  if options.language is some(name) and not order.languages.has(name) {
    fail Mistake { message: "--language: \"{name}\" isn't one of {order.languages.join(", ")}" }
  }

  art = ArtFolder.open(options.art.path())
  if copies.linked_source(art.tree, order.views) is some(source) {
    folder = "{options.art.text().trim_suffix("/")}/{source}"
    fail Mistake { message: "{folder}: a source's folder can't be a symbolic link" }
  }

  found = findings.gather(art.tree, order, sides, options.language, file => art.digest(file))
  print(found, options.print) catch e {
    return complain(3, "the output is incomplete: {e.unquoted()}")
  }

  if found.passes() { 0 } else { 1 }
}

fn print(found: Findings, output: Output) {
  io.with_stdout(add => match output {
    :report => add(report.text(found))
    :work => add(sheets.work_list(found))
    :combinations => sheets.combinations(found, add)
  })
}

fn complain(exit_code: u8, message: Str) -> u8 {
  io.print_error("card-art: {printf.replace_control_chars(message)}")
  exit_code
}

// Of a repeated option, cli.read keeps just the last value. Its `reject_repeats` would refuse a
// second --print too, and with a List, the help would say that --language can be repeated.
fn read_options() -> Options {
  options = cli.read<Options>("card-art")

  // A value that looks like an option has to be joined to its own, so each of these is an option.
  args = Env.args()
  before_operands = args[..args.find_where(arg => arg == "--") else args.size]
  if before_operands.count(arg => arg.cut('=').0 == "--language") > 1 {
    fail cli.invalid("card-art", "--language was given twice")
  }

  options
}

fn main() -> u8 {
  // A command line that's understood always gets a survey.
  claim after read_options returned _ { run called }

  // A survey that couldn't be made never exits as if it had a verdict.
  claim if run called { result == 2 or last run returned code and result == code }

  options = read_options() catch e { return cli.report(e) }
  run(options) catch e {
    match e {
      Mistake(mistake) => complain(2, mistake.message)
      io.Error(problem) => complain(2, problem.unquoted())
    }
  }
}

// card-art CARDS FALLBACKS ART
//
// Exits with 0 if the art passes, 1 if it doesn't, 2 if it couldn't be surveyed, and 3 if output
// was lost.
import cli
import io
import printf
import ./cards
import ./decks
import ./disk { ArtFolder }
import ./fallbacks { Mistake }
import ./sheets
import ./survey

// The survey changes nothing on the disk.
claim never uses files except [files.read]

// Works out which picture each card gets in every language, edition and screen size.
data Options {
  cards: cli.File,      // the card list, as CSV
  fallbacks: cli.File,  // the fallback order, as JSON
  art: cli.File,        // the folder that holds LANGUAGE/EXPANSION/RESOLUTION/
}

Options is cli.Cli { cards as "CARDS", fallbacks as "FALLBACKS", art as "ART" }

fn mistake_in(file: cli.File, mistake: Mistake) -> Mistake {
  Mistake { message: "{file.path().display()}: {mistake.message}" }
}

fn run(options: Options) -> u8 {
  order = fallbacks.parse(io.read(options.fallbacks.path())) catch Mistake(mistake) {
    fail mistake_in(options.fallbacks, mistake)
  }

  sides = cards.parse(io.read_text(options.cards.path()), order) catch Mistake(mistake) {
    fail mistake_in(options.cards, mistake)
  }

  art = ArtFolder.open(options.art.path())
  resolved = survey.resolve_all(art.tree, order, sides)
  digests = Map.of(decks.back_files(resolved).keys(), file => (file, art.digest(file)))
  hidden_decks = decks.check_all(resolved, order.views.size, digests)
  io.with_stdout(add => sheets.combinations(order, resolved, add)) catch e {
    return complain(3, "the output is incomplete: {e.unquoted()}")
  }

  passes =
    resolved.all(side => side.missing_count() == 0) and hidden_decks.all(deck => deck.passes())
  if passes { 0 } else { 1 }
}

fn complain(exit_code: u8, message: Str) -> u8 {
  io.print_error("card-art: {printf.replace_control_chars(message)}")
  exit_code
}

fn main() -> u8 {
  options = cli.read<Options>("card-art") catch e { return cli.report(e) }
  run(options) catch e {
    match e {
      Mistake(mistake) => complain(2, mistake.message)
      io.Error(problem) => complain(2, problem.unquoted())
    }
  }
}

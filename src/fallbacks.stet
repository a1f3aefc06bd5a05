// The fallback order: which folders the game tries for each language, edition and screen.
import json { Json }

// A mistake in the card list or the fallback order, in words for whoever wrote it.
pub data Mistake { message: Text }

// One way to play the game.
pub data View {
  language: Text,
  edition: Text,
  screen: Text,
  expansions: List<Text>,  // those that the edition includes
  search: List<Size>,      // the folders to try, in order, as positions in `Fallbacks.folders`
  sources: List<Text>,     // the language that it's translated from, then that one's, and so on
}

// Whether it has the cards of this expansion. Those with none are in every edition.
pub fn View.includes(self, expansion: Text?) -> Bool {
  if expansion is some(name) { @expansions.has(name) } else { true }
}

// Whether a survey of this language covers it. With none, a survey covers every language.
pub fn View.is_for(self, language: Text?) -> Bool { language is none or language == @language }

pub data Fallbacks {
  languages: List<Text>,
  shared: List<Text>,   // top folders that belong to no language
  folders: List<Text>,  // each LANGUAGE/EXPANSION/RESOLUTION that some view tries
  views: List<View>,
}

// The positions of the views that a survey of this language covers.
pub fn Fallbacks.views_for(self, language: Text?) -> List<Size> {
  claim every at in result { at < @views.size }
  claim every at, view in @views {
    result.has(at) == (language is none or language == view.language)
  }

  List.filled_by(@views.size, at => Size(at)).filter(at => @views[at].is_for(language))
}

type Axis = language | edition | screen

// The file as it's written. Each list in a Map gives the folders to try for a name, best first.
data Written is Json {
  languages: Map<Text, List<Text>>,
  shared: List<Text> = [],
  editions: Map<Text, List<Text>>,
  screens: Map<Text, List<Text>>,
  priority: List<Axis> = [:language, :edition, :screen],  // The last is the first to fall back.
  translated_from: Map<Text, Text> = Map(),
}

// Whether this can only name something directly inside a folder.
pub fn is_plain_name(name: Str) -> Bool {
  name is not "" | "." | ".." and not name.has('/') and not name.has('\0')
}

pub fn parse(source: [u8]) -> Fallbacks {
  written = json.decode_strict<Written>(source) catch e { fail Mistake { message: "{e}" } }
  written.validate()

  var positions = Map<Text, Size>(), views = List<View>()
  for language, top_folders in written.languages {
    sources = sources_of(language, written.translated_from)
    for edition, expansions in written.editions {
      for screen, resolutions in written.screens {
        search = search_order(top_folders, expansions, resolutions, written.priority)
          .map(folder => positions.get_or_insert(folder, positions.size))
        views.push(View { language, edition, screen, expansions, search, sources })
      }
    }
  }

  Fallbacks {
    languages: written.languages.keys(),
    shared: written.shared,
    folders: positions.keys(),
    views,
  }
}

fn sources_of(language: Str, translated_from: Map<Text, Text>) -> List<Text> {
  var sources = List<Text>()
  while translated_from.get(sources.last() else language) is some(source) {
    if sources.has(source) {
      fail Mistake { message: "translated_from: {source} is among its own sources" }
    }

    sources.push(source)
  }

  sources
}

fn search_order(
  top_folders: [Text],
  expansions: [Text],
  resolutions: [Text],
  priority: [Axis],
) -> List<Text> {
  var ranked = List<(List<Int>, Text)>()
  for language_rank, top in top_folders {
    for edition_rank, expansion in expansions {
      for screen_rank, resolution in resolutions {
        ranks = priority.map(axis => match axis {
          :language => language_rank
          :edition => edition_rank
          :screen => screen_rank
        })

        ranked.push((ranks, "{top}/{expansion}/{resolution}"))
      }
    }
  }

  ranked.sorted().map(((_, folder)) => folder)
}

fn Written.validate(self) {
  validate_lists("languages", @languages)
  validate_lists("editions", @editions)
  validate_lists("screens", @screens)
  if @priority.size != Axis.all.size or not Axis.all.all(axis => @priority.has(axis)) {
    fail Mistake { message: "priority: must have language, edition and screen, once each" }
  }

  for folder in @shared {
    if @languages.has(folder) { fail Mistake { message: "shared: {folder} is a language" } }
  }

  for name in @translated_from.keys() + @translated_from.values() {
    if not @languages.has(name) {
      fail Mistake { message: "translated_from: {name} isn't a language" }
    }
  }

  for language, folders in @languages {
    if not folders.has(language) {
      fail Mistake { message: "languages: {language} doesn't list its own folder" }
    }

    if folders.first_where(name => not @languages.has(name) and not @shared.has(name))
        is some(odd) {
      fail Mistake {
        message: "languages: {language} lists {odd}, which isn't a language or shared",
      }
    }
  }
}

fn validate_lists(section: Str, lists: Map<Text, List<Text>>) {
  if lists.is_empty() {
    fail Mistake { message: "{section}: there must be at least one" }
  }

  for name, folders in lists {
    if folders.is_empty() {
      fail Mistake { message: "{section}: {name} lists no folders" }
    }

    if folders.first_where(folder => not is_plain_name(folder)) is some(odd) {
      fail Mistake { message: "{section}: {name} lists \"{odd}\", which isn't a folder's name" }
    }
  }
}

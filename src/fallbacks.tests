const valid = """
  \{
    "languages": \{ "en": ["en"], "de": ["de", "en"] },
    "shared": ["common"],
    "editions": \{ "voyage": ["seas", "base"] },
    "screens": \{ "phone": ["1x", "2x"], "desk": ["2x"] }
  }
  """

fn with_priority(priority: Str) -> Text {
  valid.replace(`"shared"`, "\"priority\": {priority}, \"shared\"")
}

fn german_phone_search(source: Str) -> Text {
  fallbacks = parse(source)
  fallbacks.views[2].search.map(at => fallbacks.folders[at]).join(" ")
}

fn mistake_in(source: Str) -> Text {
  _ = parse(source) catch e { return e.message }
  "no mistake"
}

test "there's a view for each language, edition and screen" {
  expect parse(valid).views.map(view => "{view.language} {view.edition} {view.screen}")
    == ["en voyage phone", "en voyage desk", "de voyage phone", "de voyage desk"]
}

test "the screen falls back first, and the language last" {
  expect german_phone_search(valid)
    == "de/seas/1x de/seas/2x de/base/1x de/base/2x en/seas/1x en/seas/2x en/base/1x en/base/2x"
}

test "the priority can be changed" {
  expect german_phone_search(with_priority(`["edition", "screen", "language"]`))
    == "de/seas/1x en/seas/1x de/seas/2x en/seas/2x de/base/1x en/base/1x de/base/2x en/base/2x"
}

test "a mistake is refused, and named" {
  expect mistake_in(valid.replace(`["de", "en"]`, `["en"]`))
    == "languages: de doesn't list its own folder"
  expect mistake_in(valid.replace(`["de", "en"]`, `["de", "eng"]`))
    == "languages: de lists eng, which isn't a language or shared"
  expect mistake_in(valid.replace("common", "en")) == "shared: en is a language"
  expect mistake_in(valid.replace(`["2x"]`, "[]")) == "screens: desk lists no folders"
  expect mistake_in(valid.replace(`"voyage": ["seas", "base"]`, ""))
    == "editions: there must be at least one"
  odd = each("", "..", "a/b")
  expect mistake_in(valid.replace("seas", odd))
    == "editions: voyage lists \"{odd}\", which isn't a folder's name"
}

test "the priority names each axis once" {
  priority =
    each(`[]`, `["screen", "screen", "edition"]`, `["screen", "language", "edition", "screen"]`)
  expect mistake_in(with_priority(priority))
    == "priority: must have language, edition and screen, once each"
}

test "a misspelled or repeated key isn't passed over" {
  expect mistake_in(valid.replace("shared", "shard")).contains("shard")
  expect parse(valid.replace("desk", "phone")) fails Mistake { .. }
}

fn with_sources(entries: Str) -> Text {
  valid
    .replace(`"shared"`, "\"translated_from\": \{{entries}}, \"shared\"")
    .replace(`"en": ["en"]`, `"pt": ["pt"], "en": ["en"]`)
}

test "a language's sources are its entry, that language's entry, and so on" {
  views = parse(with_sources(`"de": "en", "pt": "de"`)).views.filter(view => view.screen == "desk")
  expect views.map(view => "{view.language}: {view.sources.join(" ")}")
    == ["pt: de en", "en: ", "de: en"]
}

test "only a language can have a source, or be one" {
  odd = each("common", "EN", "")
  expect mistake_in(with_sources(each("\"{odd}\": \"en\"", "\"de\": \"{odd}\"")))
    == "translated_from: {odd} isn't a language"
}

test "no language is among its own sources" {
  entries = each(`"de": "de"`, `"en": "de", "de": "en"`, `"pt": "de", "de": "en", "en": "de"`)
  expect mistake_in(with_sources(entries)) == "translated_from: de is among its own sources"
}

test "a language has one entry, which is one name" {
  entries = each(`"de": "en", "de": "pt"`, `"de": ["en"]`, `"de": null`)
  expect mistake_in(with_sources(entries)).contains("translated_from")
}

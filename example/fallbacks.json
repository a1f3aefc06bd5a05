{
  "languages": { "en": ["en", "common"], "de": ["de", "common", "en"] },
  "shared": ["common"],
  "editions": { "classic": ["base"], "voyage": ["seas", "base"] },
  "screens": { "phone": ["1x", "2x"], "desk": ["2x"] }
}

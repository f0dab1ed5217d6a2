// When two people's names count as the same.
import unicode

// Names have the same key if they differ only in capitals, in spaces at their ends, or in how many
// spaces lie between words.
pub fn name_key(name: Str) -> Text { unicode.name_key(unicode.words(name).join(" ")) }

expect name_key(" ann  LEE ") == name_key("Ann Lee")
expect name_key("\u{3000}Ann\u{a0}\tLee\n") == name_key("Ann Lee")
expect name_key("AnnLee") != name_key("Ann Lee")
expect name_key("émile") == name_key("Émile")
expect name_key("E\u{301}mile") == name_key("Émile")
expect name_key("Emile") != name_key("Émile")
expect name_key("ΝΊΚΟΣ") == name_key("Νίκος")
expect name_key("MEISSNER") == name_key("Meißner")

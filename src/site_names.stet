// How the names of sites and campgrounds are compared.
import unicode

// Two names have the same key if they differ only by case, spacing or invisible characters.
pub fn key(name: Str) -> Text {
  // These go first, since one could split a run of spaces, or a letter from its accent.
  var visible = ""
  for c in name.chars {
    if not is_invisible(c) { visible.push_char(c) }
  }

  unicode.name_key(unicode.words(visible).join(" "))
}

// This is for claims, in which `key` isn't known to return.
pub spec fn has_key(name: Str, wanted: Str) -> Bool { key(name) returns _ and key(name) == wanted }

pub fn is_blank(name: Str) -> Bool { key(name).is_empty() }

fn is_invisible(c: Char) -> Bool {
  unicode.is_default_ignorable(c) or (unicode.category(c) is :control and not c.is_space())
}

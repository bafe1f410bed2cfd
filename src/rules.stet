// The project's rules for case and spacing, under which two keys may be one spelling.
import unicode

pub type Case = lower | upper | keep

// `trim` takes spaces off the ends, and `single` also leaves just one between words.
pub type Spacing = single | trim | keep

pub data Rules { case: Case = :lower, spacing: Spacing = :single }

pub fn Rules.tidy(self, text: Str) -> Text {
  spaced: Text = match @spacing {
    :single => unicode.words(text).join(" ")
    :trim => unicode.trim(text)
    :keep => text
  }

  match @case {
    :lower => unicode.lower(spaced)
    :upper => unicode.upper(spaced)
    :keep => spaced
  }
}

expect Rules {}.tidy(" Ag\u{a0}\t LAB É\n") == "ag lab é"
expect Rules { case: :upper, spacing: :trim }.tidy(" ag  lab ") == "AG  LAB"
expect Rules { case: :keep, spacing: :keep }.tidy(" Ag  lab ") == " Ag  lab "

test "a tidy spelling stays as it is" (rules: Rules, text: Text) {
  expect rules.tidy(rules.tidy(text)) == rules.tidy(text)
}

// Puts saves in a test's browser. Their keys and their form are written out here, apart from
// saving.stet, since players already have saves like these.
import test_tabs { BrowserTab, open_blank_tab }

pub const progress_key = "alphabet-canal-locks"
pub const reckoning_key = "alphabet-canal-locks-reckoning"

// A canal's words are given as ("first_lift", "DECAF CABAL"), and its best as ("first_lift", 11,
// 3), which is the water and the stars.
pub data Saved {
  current: Text = "",
  words: List<(Text, Text)> = [],
  bests: List<(Text, Int, Int)> = [],
}

pub fn on_first_lift(words: Str) -> Saved { Saved { words: [("first_lift", words)] } }

// Otter Holt is open with one word, and First Lift has been finished on par.
pub const otter_holt_begun = Saved {
  current: "otter_holt",
  words: [("otter_holt", "POWER"), ("first_lift", "DECAF CABAL")],
  bests: [("first_lift", 11, 3)],
}

// A part that's empty is left out.
pub fn Saved.text(self) -> Text {
  words = @words.map(((id, texts)) => (id, "[{texts.words().list().map(quoted).join(",")}]"))
  bests =
    @bests.map(((id, spent, stars)) => (id, object([("spent", "{spent}"), ("stars", "{stars}")])))
  var parts = List<(Text, Text)>()
  if not @current.is_empty() { parts.push(("current", quoted(@current))) }
  if not words.is_empty() { parts.push(("words", object(words))) }
  if not bests.is_empty() { parts.push(("bests", object(bests))) }
  object(parts)
}

fn quoted(text: Str) -> Text { "\"{text}\"" }

fn object(fields: [(Text, Text)]) -> Text {
  "\{{fields.map(((name, value)) => "{quoted(name)}:{value}").join(",")}}"
}

// Saves this, as another tab would. The page's clock starts on 1 March 2027.
pub fn save_elsewhere(tab: BrowserTab, saved: Saved, day: Str = "2027-03-02") {
  save = object([("progress", saved.text()), ("at", quoted("{day}T00:00:00Z"))])
  tab.store(:unsent, progress_key, save)
}

// Opens the page in a browser that already has this saved. It goes where earlier versions saved,
// since a test can't reach `:unsent` before the page has opened.
pub fn open_with(saved: Saved) -> BrowserTab { open_with_text(saved.text()) }

pub fn open_with_text(text: Str) -> BrowserTab {
  tab = open_blank_tab()
  tab.store(:local, progress_key, text)
  tab.visit("/")
  tab
}

test "a save's text has the form that players' saves have" {
  saved = Saved {
    current: "otter_holt",
    words: [("first_lift", "DECAF CABAL"), ("otter_holt", "")],
    bests: [("first_lift", 11, 3)],
  }

  expect saved.text()
    == `{"current":"otter_holt","words":{"first_lift":["DECAF","CABAL"],"otter_holt":[]},"bests":{"first_lift":{"spent":11,"stars":3}}}`
  expect Saved {}.text() == `{}`
}

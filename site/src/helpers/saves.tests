// Saves, written out by hand. Nothing here uses the page's own types or its JSON, so a change to
// those can't change what these tests expect it to open.
import test_tabs { BrowserTab, open_blank_tab }
import ../catalog { PuzzleId }
import ./puzzles { blanks_of }

// One puzzle's part of a save. For an older format, pass the `fields` that followed its answers.
pub fn saved_as(
  key: Int,
  blanks: [(Int, Int)],
  fields: Str = `,"slips":0,"was_helped":false`,
) -> Text {
  answers = blanks.map(((circle, bend)) => `{"circle":` + "{circle}" + `,"bend":` + "{bend}}")
  "[{key}," + `{"answers":[` + answers.join(",") + "]{fields}}]"
}

pub fn solved(ids: [PuzzleId]) -> List<Text> {
  ids.map(id => saved_as(id.save_key(), blanks_of(id)))
}

pub fn store_save(tab: BrowserTab, attempts: [Text]) {
  tab.store(:local, "progress", `{"attempts":[` + attempts.join(",") + "]}")
}

pub fn open_with_save(address: Str, attempts: [Text]) -> BrowserTab {
  tab = open_blank_tab()
  tab.set_frame_rate(1)
  store_save(tab, attempts)
  tab.visit(address)
  tab
}

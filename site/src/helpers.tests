// Ways to read the page back, for the page tests.
import test_tabs { BrowserTab, css }

// The faces that are on top of the towel, sorted by name.
pub fn faces_on_top(tab: BrowserTab) -> List<Text> {
  var names = List<Text>()
  for side in ["back", "front"] {
    for column in "ABCDEF".chars {
      for row in 1..=5 {
        name = "{side} {column}{row}"
        if tab.count(css("#stage [data-face='{name}']")) > 0 { names.push(name) }
      }
    }
  }

  names
}

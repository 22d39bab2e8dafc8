// What a player sees and does, for the page tests.
import test_tabs { BrowserTab, css }

// The numbers in an attribute such as "translate(10 20)" or "1,2 3,4".
pub fn numbers_in(tab: BrowserTab, selector: Str, attribute: Str) -> List<F64> {
  text = tab.attribute(css(selector), attribute) else panic("it has no such attribute")
  spaced = text.replace("(", " ").replace(")", " ").replace(",", " ")
  spaced.split(' ').list().filter_map(word => word.to_float())
}

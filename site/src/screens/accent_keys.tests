import test_tabs { css }
import ./steps { open_with }

test "a key types its letter at the caret, and leaves her in the field" with test_tabs {
  tab = open_with("the boy = el niño\nthe tree = el Árbol\nyes = да")
  tab.click("Start")
  expect tab.texts(css(".keys button")) == ["á", "ñ"]

  tab.type("Translation of the boy", "el nio")
  tab.press("left")
  tab.click("ñ")
  expect tab.value("Translation of the boy") == "el niño"
  tab.press("enter")
  expect tab.count(css(`[data-grade="right"]`)) == 1
}

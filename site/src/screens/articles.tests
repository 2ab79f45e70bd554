// What the page says to an answer whose article is wrong, missing or run on.
import test_tabs
import ./steps { first_try, verdict }

with test_tabs

test "a missing article is a miss, but a missing space after it is a typo" {
  (typed, expected) = each(
    ("computador", "Mind the first word | o computador | Comes back today"),
    ("ocomputador", "Just a typo | o computador | Due again tomorrow"),
  )

  expect verdict(first_try("the computer = o computador", typed)) == expected
}

test "an article may end in an apostrophe" {
  (typed, expected) = each(
    ("ordinateur", "Mind the first word | l'ordinateur | Comes back today"),
    ("la ordinateur", "Mind the first word | l'ordinateur | Comes back today"),
    ("l'ordinatuer", "Just a typo | l'ordinateur | Due again tomorrow"),
    ("lordinateur", "Just a typo | l'ordinateur | Due again tomorrow"),
    ("l’ordinateur", "Right | l'ordinateur | Due again in 3 days"),
  )

  expect verdict(first_try("the computer = l'ordinateur", typed)) == expected
}

test "an article may have more than three letters" {
  (typed, expected) = each(
    ("ein Frau", "Mind the first word | eine Frau | Comes back today"),
    ("einen Frau", "Mind the first word | eine Frau | Comes back today"),
    ("Frau", "Mind the first word | eine Frau | Comes back today"),
    ("eine Fraz", "Just a typo | eine Frau | Due again tomorrow"),
    ("ein Fraz", "Not this time | eine Frau | Comes back today"),
  )

  expect verdict(first_try("a woman = eine Frau", typed)) == expected
}

expect tidy("  el \u{a0} Cafe\u{301} ") == "el Café"
expect loose_key("¿Qué tal?") == "qué tal"
expect loose_key("L’eau !") == "l'eau"

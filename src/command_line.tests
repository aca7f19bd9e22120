// scenes/command_line.tests tries whole command lines.
expect ["x", "x".repeat(200), "é".repeat(100), "-\"a\" \\ ~\u{a0}"].all(is_reason)
expect not ["", "x".repeat(201), "é".repeat(101), "a\tb", "a\n", "\u{7f}", "\u{85}"].any(is_reason)

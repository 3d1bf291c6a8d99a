// What the tool says on standard error.

import system

// Writes one line that begins with the tool's name.
pub fn say(message: Str) { Log.line("lineindex: {system.unquoted_line(message)}") }

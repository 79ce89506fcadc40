// Makes a file's name safe to print, whatever characters it has. There are three ways, and their
// results differ, so using one for another would change what the user sees.
//
//                    a tab           a line break    a direction mark, such as U+200E
//   as_listed        becomes U+FFFD  becomes U+FFFD  is left out
//   in_speaker_line  becomes U+FFFD  becomes U+FFFD  becomes U+FFFD
//   in_message       stays           becomes \x0a    becomes \xe2\x80\x8e
//
// The path in an io.Error's text has already been escaped by the library, as in \u{9}.

import printf
import system
import unicode

// A label has to show a name just as the list's table does. The library doesn't offer that step by
// itself, so this makes a table of one cell.
pub fn as_listed(name: Text) -> Text { unicode.format_table([[name]], [:left]).trim_suffix("\n") }

pub fn in_speaker_line(name: Str) -> Text { printf.replace_control_chars(name) }

// This is for standard error. It takes a name, or a whole message that has names in it.
pub fn in_message(text: Str) -> LogLine { system.unquoted_line(text) }

// What the program says on standard error. Each message is one line, which starts with its name.
import system

pub const program = "unitstat"

// In a LogLine, outside text is quoted, and a library's failure leaves out what a log mustn't hold.
pub fn log(line: LogLine) { Log.line("{system.unquoted_line(program)}: {line}") }

// Writes a message as it's worded, with no quotes added.
pub fn complain(message: Str) { log(system.unquoted_line(message)) }

// `is_precaution` means that the response's headers couldn't be read.
pub fn announce_pause(pause: Duration, is_precaution: Bool) {
  if is_precaution {
    log("pausing for {pause}, in case the bureau's damaged response asked to")
  } else {
    log("pausing for {pause}, as the bureau asked")
  }
}

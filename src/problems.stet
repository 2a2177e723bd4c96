// A command that handles many messages reports the ones that it can't, and goes on to the rest.
import ./names { printable }

pub type Problems { pub readonly any_reported: Bool = false }

pub fn Problems.new() -> Problems { Problems {} }

pub fn Problems.report(edit self, problem: LogLine) {
  Log.line("mailfold: {problem}")
  @any_reported = true
}

pub fn Problems.report_unknown(edit self, id: [u8]) { @report("no such message: {printable(id)}") }

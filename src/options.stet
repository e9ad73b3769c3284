// The command line. The comments on Options are the text of --help.
import cli
import settings
import ./clock { Instant, Length, Span }
import ./inputs { Argument }
import ./report { Form }

pub type Lateness = Duration where it >= 0s, "can't be negative"

// The TIME of --since or --until.
pub data Timestamp { instant: Instant }

pub Timestamp is Shown {
  fn text(self) -> Text { clock.instant_text(@instant) }
}

pub Timestamp is FromText {
  misfit = "must be an RFC 3339 timestamp, such as 2027-01-06T09:00:00Z"

  fn read(text: Str) -> Timestamp? { Timestamp { instant: try clock.parse_strict_instant(text) } }
}

// Finds ordered sequences of events in JSON logs, including those where an event never came.
pub data Options {
  query: cli.File,             // a file that declares events and has queries
  logs: List<cli.FileOrDash>,  // logs to merge, each FILE or FORMAT=FILE, or else standard input
  lateness: Lateness = 0s,     // how far a record may be behind the newest before it, such as 5m
  since: Timestamp?,           // only matches that begin at or after this RFC 3339 timestamp
  until: Timestamp?,           // only matches that begin before this; exit once they're settled
  json: Bool,                  // print each match as one line of JSON
  check: Bool,                 // only check the query file
} where is_in_order(since, until), "--since has to be before --until"

pub Options is cli.Cli {
  query as "QUERY", logs as "LOG", lateness as "-l --lateness"
  since as "--since TIME", until as "--until TIME"
}

fn is_in_order(since: Timestamp?, until: Timestamp?) -> Bool {
  not (since is some(start) and until is some(end) and start.instant >= end.instant)
}

pub fn Options.span(self) -> Span { Span { since: @since?.instant, until: @until?.instant } }

pub fn Options.allowed_lateness(self) -> Length {
  clock.length_of(@lateness) else panic("a Lateness isn't negative")
}

pub fn Options.form(self) -> Form {
  if @json { :json } else { :text }
}

pub fn log_arguments() -> List<Argument> {
  settings.load(() => cli.given<Options>().logs.map(log => Argument.new(log)))
}

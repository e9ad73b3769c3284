import cli

// Finds ordered sequences of events in logs, including those where an event never came.
data Options {}

Options is cli.Cli

fn main() -> u8 {
  _ = cli.read<Options>("evq") catch e { return cli.report(e) }
  0
}

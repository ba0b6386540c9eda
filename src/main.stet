import cli

// Estimates how many days each area could feed a herd, from satellite readings.
data Options {}

Options is cli.Cli

fn main() -> u8 {
  _ = cli.read<Options>("grazing-days") catch e { return cli.report(e) }
  0
}

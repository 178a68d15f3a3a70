import cli

// Maps an invented radio sky from the signs of noisy samples.
data Options {}

Options is cli.Cli

fn main() -> u8 {
  _ = cli.read<Options>("skymap") catch e { return cli.report(e) }
  0
}

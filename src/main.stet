import cli
import io
import system
import ./report
import ./shop { Shop }

// Works out a press brake's backgauge positions.
data Options {
  shop: cli.File,  // the file that lists the gauge's travel, the punches and the dies
}

Options is cli.Cli { shop as "SHOP" }

fn report_error(message: Str) -> u8 { io.report(2, "backgauge: {system.unquoted_line(message)}") }

fn main() -> u8 {
  options = cli.read<Options>("backgauge") catch e { return cli.report(e) }
  listing = io.read_text(options.shop.path()) catch e { return report_error("{e}") }
  machine = shop.parse(listing) catch e { return report_error("in the shop file, {e.message}") }
  io.write_stdout(report.tools(machine)) catch e { return report_error("{e}") }
  0
}

// Reads the command line and the input files, and prints a report or a table's row for each sample.
import cli
import io
import system
import ./analysis
import ./balance { IronChoice }
import ./input { Mistake }
import ./ranking
import ./report
import ./results
import ./style { Style }
import ./template
import ./weights

// A sample is only reported with its own ranking, against all the templates that were read.
claim before report.for_sample(sample, fits, _, _) {
  any template.parse(_) returned templates {
    any Options.iron_choice(_) returned wanted {
      ranking.is_ranking(fits, sample.cations(), templates, wanted)
    }
  }
}

// The table's rows are found for all the samples that were read, and against all the templates.
claim before results.rows(samples, templates, _, wanted) {
  (any analysis.parse(_, _) returned analyses { analyses.samples == samples })
    and (any template.parse(_) returned all_templates { all_templates == templates })
    and (any Options.iron_choice(_) returned chosen { chosen == wanted })
}

// Turns oxide analyses into atoms per formula, and ranks mineral templates by how well they fit.
data Options {
  analyses: cli.File,
  weights: cli.File,    // a CSV file of elements and their atomic weights
  templates: cli.File,  // a text file of minerals, with their oxygen counts and sites
  top: Size?,           // print the working for only this many of the best templates
  mineral: Text?,       // use the template with exactly this name, whatever its fit
  measured_iron: Bool,  // keep the iron as given, in a sample with both FeO and Fe2O3
  as_table: Bool,       // print CSV with a row for each sample, in place of the report
  exact: Bool,          // print fractions in place of rounded decimals
}
  where top is none or (mineral is none and not as_table),
    "--top can't be used with --mineral or --table"

Options is cli.Cli {
  analyses as "ANALYSES",
  weights as "-w --weights FILE",
  templates as "-t --templates FILE",
  top as "--top N",
  mineral as "--mineral NAME",
  as_table as "--table"
}

fn Options.worked(self) -> report.Worked {
  if @mineral is some(name) { return :named(name) }
  if @top is some(count) { :best(count) } else { :all }
}

fn Options.iron_choice(self) -> IronChoice {
  if @measured_iron { :keep_measured } else { :pool }
}

// The ways that a run can fail. Each one holds the message for the user.
type Failure = bad_input(Text) | bad_option(Text) | read_failed(Text) | write_failed(Text)

fn load<T: Owned>(file: cli.File, parse: fn(Str) -> T fails Mistake) -> T {
  text = io.read_text(file.path()) catch e { fail Failure.read_failed("{e.unquoted()}") }
  parse(text) catch mistake {
    location = if mistake.line is some(line) { "{file.text()}:{line}" } else { "{file.text()}" }
    fail Failure.bad_input("{location}: {mistake.message}")
  }
}

fn run(options: Options) {
  // All the input is checked before anything is printed.
  claim never uses Stdout except [io.with_stdout]
  claim before io.with_stdout(_) {
    weights.parse returned _ and analysis.parse returned _ and template.parse returned _
  }

  atomic_weights = load(options.weights, text => weights.parse(text))
  analyses = load(options.analyses, text => analysis.parse(text, atomic_weights))
  templates = load(options.templates, text => template.parse(text))
  if options.mineral is some(name) and not templates.any(each => each.name == name) {
    fail Failure.bad_option("{options.templates.text()} has no mineral named \"{name}\"")
  }

  style: Style = if options.exact { :exact } else { :rounded }

  io.with_stdout(print => {
    if options.as_table {
      // The heading depends on which templates the rows use, so they're all found first.
      rows = results.rows(analyses.samples, templates, options.mineral, options.iron_choice())
      columns = results.Columns(analyses, templates, rows)
      print(columns.heading())
      for row in rows { print(columns.line(row, atomic_weights, style)) }
    } else {
      for index, sample in analyses.samples {
        if index > 0 { print("\n") }
        fits = ranking.rank(sample.cations(), templates, options.iron_choice())
        print(report.for_sample(sample, fits, options.worked(), style))
      }
    }
  }) catch e {
    fail Failure.write_failed("the output is incomplete: {e.text()}")
  }
}

fn report_error(exit_code: u8, message: Str) -> u8 {
  io.report(exit_code, "mineral-formula: {system.unquoted_line(message)}")
}

fn main() -> u8 {
  options = cli.read<Options>("mineral-formula") catch e { return cli.report(e) }
  run(options) catch failure {
    return match failure {
      :bad_input(message) => report_error(1, message)
      :bad_option(message) | :read_failed(message) => report_error(2, message)
      :write_failed(message) => report_error(3, message)
    }
  }

  0
}

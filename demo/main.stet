// Sorts the integers on standard input, one to a line, and reports the memory that it took.
import cli
import gapsort { Plan, Sorter }
import io

// Sorts the integers on standard input, one to a line.
data Options {
  count: Size,    // the most numbers that there may be
  lowest: Int,    // the lowest that a number may be
  highest: Int,   // the highest that a number may be
  bytes: Int?,    // the memory to use, in place of the default
  tight: Bool,    // use less memory, and take longer
  reverse: Bool,  // print the highest first
}

Options is cli.Cli { count as "COUNT", lowest as "LOWEST", highest as "HIGHEST" }

type NotANumber { line: Int }

NotANumber is Shown {
  fn text(self) -> Text { "line {@line} isn't an integer" }
}

fn main() -> u8 {
  options = cli.read<Options>("demo") catch e { return cli.report(e) }
  var plan = if options.tight {
    Plan.tight(options.count, options.lowest, options.highest)
  } else {
    Plan.new(options.count, options.lowest, options.highest)
  }

  if options.bytes is some(budget) { plan = plan.with_bytes(budget) }

  var sorter = Sorter.new(plan)
  io.each_stdin_line(line => {
    number = line.trim().to_int() else fail NotANumber { line: sorter.size + 1 }
    sorter.add(number)
  })

  if options.reverse {
    sorter.each_highest_first(number => Console.print("{number}"))
  } else {
    sorter.each_sorted(number => Console.print("{number}"))
  }

  io.print_error(
    "sorted {sorter.size.with_noun("number", "numbers")} in {plan.bytes().with_commas()} bytes"
  )
  0
}

// Sorts the integers on standard input, one to a line, and reports the memory that it took.
import cli
import gapsort { Plan, Sorter }
import io
import system { Stdout }

// Sorts the integers on standard input, one to a line.
data Options {
  count: Size,    // the most numbers that there may be
  lowest: Int,    // the lowest that a number may be
  highest: Int,   // the highest that a number may be
  bytes: Int?,    // the memory to use, in place of the default
  tight: Bool,    // use less memory, and take longer
  reverse: Bool,  // print the highest first
}

Options is cli.Cli { count as "COUNT", lowest as "LOWEST", highest as "HIGHEST" }

type NotANumber { line: Int }

NotANumber is Shown {
  fn text(self) -> Text { "line {@line} isn't an integer" }
}

fn main() -> u8 {
  options = cli.read<Options>("demo") catch e { return cli.report(e) }
  var plan = if options.tight {
    Plan.tight(options.count, options.lowest, options.highest)
  } else {
    Plan.new(options.count, options.lowest, options.highest)
  }

  if options.bytes is some(budget) { plan = plan.with_bytes(budget) }

  var sorter = Sorter.new(plan)
  io.each_stdin_line(line => {
    number = line.trim().to_int() else fail NotANumber { line: sorter.size + 1 }
    sorter.add(number)
  })

  print_sorted(edit sorter, options.reverse)
  0
}

// Prints the numbers, and then the closing report.
fn print_sorted(edit sorter: Sorter, is_reversed: Bool) {
  // The report only follows once all that's printed is known to have been written.
  claim before io.print_error(_) { last Stdout.flush() returned :done }
  claim before Console.print(_) { Stdout.flush never called }

  if is_reversed {
    sorter.each_highest_first(number => Console.print("{number}"))
  } else {
    sorter.each_sorted(number => Console.print("{number}"))
  }

  // If any was lost, Stet says so as the program ends, and exits with 101 in place of main's 0. For
  // a closed pipe, it quietly exits with 141.
  if Stdout.flush() is not :done { return }

  bytes = sorter.plan.bytes().with_commas()
  io.print_error("sorted {sorter.size.with_noun("number", "numbers")} in {bytes} bytes")
}

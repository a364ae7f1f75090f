// The command line. Everything is worked out in the other modules.
import cli
import grants
import io
import ./bookings { Clash, find_bookings }
import ./comparison { are_all_births, are_all_matches }
import ./kinship { Matrix }
import ./old_module
import ./pedigree { Pedigree }
import ./ranking
import ./refusals
import ./report
import ./season

// Plans alpaca matings from a folder of herd records.
data Options {
  records: cli.File,  // the folder of CSV files
  command: Command,
}

type Command =
  | rank(female: Text)               // rank the available males for a female
  | pair(female: Text, male: Text)   // show one match, with every ancestor that the two share
  | plan(females: List<Text>, Plan)  // give each female one sire or none, for a season
  | compare(female: Text?, Compare)  // compare the figures with the old module's
  | check                            // check the records

data Plan {
  per_male: season.PerMale = 10,  // the most females for a male with no max_females
  book: List<(Text, Text)>,       // a mating that's settled already
}

Plan is cli.Cli { per_male as "--per-male N", book as "--book FEMALE=MALE" }

data Compare {
  time_limit: Duration = 10s,  // how long the old module may take
}

Compare is cli.Cli { time_limit as "--time-limit TIME" }

// The folder is an option because a sandbox that's granted an operand can read every operand.
Options is cli.Cli { records as "-r --records FOLDER", command as "COMMAND" }

// Returns the exit code.
fn run(command: Command, herd: Pedigree) -> u8 {
  // What's printed is the report on the animals that were asked for, with nothing left out.
  claim if succeeds and command is :rank(female) {
    any report.ranked(_, dam, matches) returned text {
      io.printed() == text.bytes
        and dam == herd.find(female, :female)
        and any ranking.rank(_, _, ranked_for) returned all { ranked_for == dam and all == matches }
    }
  }

  claim if succeeds and command is :pair(female, male) {
    any report.pair(_, dam, judged) returned text {
      io.printed() == text.bytes
        and dam == herd.find(female, :female)
        and judged.sire == herd.find(male, :male)
        and ranking.is_right(judged, herd, dam)
    }
  }

  claim if succeeds and command is :plan(females, options) {
    any report.planned(_, shown) returned text {
      io.printed() == text.bytes and any season.plan(_, _, _, bookings, per_male) returned made {
        bookings == find_bookings(herd, options.book)
          and shown.dams == season.females(herd, females, bookings)
          and per_male == options.per_male
          and made == shown
      }
    }
  }

  // The harm: a mating that was promised is missing from the plan.
  claim if succeeds and command is :plan(_, options) {
    every report.planned(_, shown) returned _ {
      every pair in options.book {
        shown.gives(herd.find(pair.0, :female), herd.find(pair.1, :male))
      }
    }
  }

  // A comparison covers every mating, and its report and its exit code cover every row.
  claim if succeeds and command is :compare(female, _) {
    any comparison.compare(_, cases, _) returned rows {
      result == comparison.promised_exit_code(rows)
        and any report.compared(_, dam, shown) returned text {
          identical(shown, rows)
            and io.printed() == text.bytes
            and if female is some(asked) {
              dam is some(at)
                and at == herd.find(asked, :female)
                and are_all_matches(cases, herd, at)
            } else {
              dam is none and are_all_births(cases, herd)
            }
        }
    }
  }

  match command {
    :check => io.write_stdout(report.summary(herd))
    :rank(female) => {
      dam = herd.find(female, :female)
      io.write_stdout(report.ranked(herd, dam, ranking.rank(herd, Matrix.of(herd), dam)))
    }
    :pair(female, male) => {
      dam = herd.find(female, :female)
      sire = herd.find(male, :male)
      io.write_stdout(report.pair(herd, dam, ranking.judge(herd, Matrix.of(herd), sire, dam)))
    }
    :plan(females, options) => {
      bookings = find_bookings(herd, options.book)
      dams = season.females(herd, females, bookings)
      plan = season.plan(herd, Matrix.of(herd), dams, bookings, options.per_male)
      io.write_stdout(report.planned(herd, plan))
    }
    :compare(female, options) => {
      dam = female.map(asked => herd.find(asked, :female))
      cases = if dam is some(at) {
        comparison.possible_matings(herd, at)
      } else {
        comparison.births(herd)
      }

      rows = comparison.compare(herd, cases, options.time_limit)
      io.write_stdout(report.compared(herd, dam, rows))
      return comparison.outcome(rows).exit_code
    }
  }

  0
}

fn stop(exit_code: u8, message: Str) -> u8 {
  io.print_error("alpaca: {message}")
  exit_code
}

fn main() -> u8 {
  claim before run(_, herd) {
    any old_module.load(_) returned records { herd.is_of(records) }
  }

  claim every run(_, _) returned exit_code { result == exit_code }

  options = cli.read<Options>("alpaca", reject_repeats: true) catch e { return cli.report(e) }
  records = old_module.load(grants.readable(options.records.path())) catch e {
    return stop(1, refusals.not_loaded(e))
  }

  herd = Pedigree.check(records) catch e { return stop(1, refusals.problems(e.problems)) }
  run(options.command, herd) catch e {
    match e {
      pedigree.NotFound(failure) => stop(2, refusals.not_found(failure))
      Clash(clash) => stop(2, refusals.unkept(herd, clash))
      io.Error { reason: :closed, .. } => 141  // as after `| head`, which needs no message
      io.Error(reason) => stop(2, "the output is incomplete: {reason}")
    }
  }
}

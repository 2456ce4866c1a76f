// crossover FOLDER
//
// Exits with 0 if it prints a design, 1 if every layout is rejected, 2 for a mistake in the input,
// and 3 if the output was lost.
import cli
import io
import system
import ./folder
import ./harm
import ./ranking { is_flattest_first, rank_layouts }
import ./report
import ./search

// Chooses stock parts for a pair of loudspeaker crossovers, to make the sound as flat as it can.
data Options {
  folder: cli.File,    // holds job.txt, stock.csv and the drivers' measurements
  effort: Effort = 1,  // search N times as long
}

type Effort = Int where 1 <= it <= 1_000_000

Options is cli.Cli { folder as "FOLDER" }

// Each design that's reported is for one of the job's layouts, and is sound for the bench and the
// stock that were read.
claim before report.text(inputs, ranking) {
  (any folder.load(_) returned loaded { identical(inputs, loaded) }) and every entry in ranking {
    any layout in inputs.job.layouts {
      entry.name == layout.name
        and search.is_sound(entry.outcome, inputs.bench, inputs.stock, layout)
    }
  }
}

// The same, from the technician's side, with the job's own figures and not the bench's limits.
claim before report.text(inputs, ranking) {
  every entry in ranking {
    if entry.outcome is :judged(:approved(found), _) { harm.is_harmless(inputs, found) }
  }
}

// No design gives a pinned part any item but the one with the id that was named.
claim before report.text(inputs, ranking) {
  every entry in ranking {
    if entry.outcome is :judged(:approved(found), _) {
      any layout in inputs.job.layouts {
        entry.name == layout.name and harm.swaps_no_pinned_part(inputs, layout, found)
      }
    }
  }
}

// The report is of the whole ranking, whose first design is the flattest that any layout gave.
claim before report.text(inputs, ranking) {
  ranking.size == inputs.job.layouts.size
    and (every layout in inputs.job.layouts {
      any entry in ranking { entry.name == layout.name }
    })
    and is_flattest_first(ranking)
}

// The search was given the effort that was asked for.
claim before report.text(inputs, ranking) {
  any cli.read<Options>(_, _, _, _, _) returned options {
    identical(
      ranking,
      rank_layouts(
        inputs.bench,
        inputs.stock,
        inputs.job.layouts,
        search.Budget.for_effort(options.effort),
      ),
    )
  }
}

claim before io.write_stdout(bytes) { last report.text returned text and bytes == text.bytes }

fn main() -> u8 {
  // It exits with 0 only if the report was written, and has a design.
  claim if result == 0 {
    io.write_stdout returned _ and any report.text(_, ranking) returned _ {
      ranking.size > 0 and ranking[0].outcome is :judged(:approved(_), _)
    }
  }

  options = cli.read<Options>("crossover") catch e { return cli.report(e) }
  inputs = folder.load(options.folder.path()) catch e { return complain(2, e.message) }
  ranking = rank_layouts(
    inputs.bench,
    inputs.stock,
    inputs.job.layouts,
    search.Budget.for_effort(options.effort),
  )
  proof harm.sound_designs_are_harmless(inputs)
  io.write_stdout(report.text(inputs, ranking)) catch e {
    return complain(3, "the output is incomplete: {e.unquoted()}")
  }

  if ranking[0].outcome.approved() is none { return complain(1, "every layout was rejected") }
  0
}

fn complain(exit_code: u8, message: Str) -> u8 {
  io.report(exit_code, "crossover: {system.unquoted_line(message)}")
}

// The sortnet command. It exits with 1 if a routine or a hand is wrong, and with 2 for a wrong
// command line, or a file that can't be read or written.
import cli
import cores
import io
import system
import ./command_line { BundleSize, Command, SearchOptions, TrialOptions }
import ./comments { BadNote, Note }
import ./network { HandSize, Network }
import ./pieces
import ./pipeline
import ./reports { Rejected }
import ./routine
import ./routine_file { NoteTooLong, load }
import ./search
import ./source { SameFile }
import ./standard
import ./trial
import ./zero_one { Verified }

// What `search` prints reads back as a network that sorts hands of the size on the command line,
// and is no longer than the standard one.
claim before io.write_stdout(bytes) {
  last cli.read<Command>(_, _, _, _, _) returned command
    and (command is not :search(hand_size, _) or any routine.emit(_, _, _) returned text {
      bytes == text.bytes
        and routine.read(text) returns :single(network)
        and is_answer_for(network, hand_size)
    })
}

// What `bundle` prints reads back as such a network for each size from 2 to the one on the command
// line.
claim before io.write_stdout(bytes) {
  last cli.read<Command>(_, _, _, _, _) returned command
    and (command is not :bundle(size, _) or any routine.emit_bundle(_, _) returned text {
      bytes == text.bytes
        and routine.read(text) returns :bundle(networks)
        and networks.size == size - 1
        and every at, network in networks { is_answer_for(network, at + 2) }
    })
}

// Neither prints more than `check`, `sort` and `trial` will read, however long the note is.
claim before io.write_stdout(bytes) {
  last cli.read<Command>(_, _, _, _, _) returned command
    and (command is not :search(_, _) | :bundle(_, _) or bytes.size <= 1_048_576)
}

spec fn is_answer_for(network: Network, hand_size: Int) -> Bool {
  zero_one.passes_every_input(network)
    and network.hand_size == hand_size
    and network.comparators.size <= standard.pairwise(network.hand_size).comparators.size
}

// Apart from help, nothing is printed before or after a command.
claim never uses Stdout except [run, cli.read, cli.report]

// Naming the wrong file can't fill memory, since every read of a file is given the owner's limit.
claim never uses files except [io.read_text, io.stat]
claim before io.read_text(_, max_bytes) { max_bytes == 1_048_576 }

fn print_shortest(hand_size: HandSize, options: SearchOptions) {
  // All that's printed is a routine from `emit`, which takes only a verified network.
  claim before io.write_stdout(bytes) {
    any routine.emit(_, _, _) returned text { bytes == text.bytes }
  }

  claim never uses Stdout except [io.write_stdout]
  claim before routine.emit(_, _, used) { used.text.bytes == options.typed_note() }

  note = Note(options.typed_note())
  verified = find_shortest(hand_size, options)
  summary = reports.shortest(verified.network, options.budget, options.seed)
  routine_file.print(routine.emit(verified, "{summary}.", note))
  io.print_error(summary)
}

fn print_bundle(size: BundleSize, options: SearchOptions) {
  note = Note(options.typed_note())
  var routines = List<(Verified, Text)>()
  for hand_size in routine.smallest_in_bundle..size + 1 {
    invariant routines.size == hand_size - 2
    invariant every at, found in routines { is_answer_for(found.0.network, at + 2) }

    verified = find_shortest(hand_size, options)
    remark = "{reports.shortest(verified.network, options.budget, options.seed)}."
    routines.push((verified, remark))
  }

  text = routine.emit_bundle(routines, note)

  // The text has the networks that were found. Without this step, main's proof is much slower.
  prove routine.read(text) returns :bundle(networks)
    and networks.size == size - 1
    and every at, network in networks { is_answer_for(network, at + 2) }
  routine_file.print(text)
  for (verified, _) in routines {
    io.print_error(reports.shortest(verified.network, options.budget, options.seed))
  }
}

fn find_shortest(hand_size: HandSize, options: SearchOptions) -> Verified {
  claim is_answer_for(result.network, hand_size)

  found = search.search(hand_size, options.budget, options.seed, cores.count())
  zero_one.verify(found) catch e { panic("the search's winner is wrong: {e}") }
}

fn check(file: cli.File) {
  claim before io.write_stdout(_) { load(file) returned _ }

  var report = ""
  for verified in load(file).routines { report.add("{reports.passed_check(verified.network)}\n") }

  io.write_stdout(report)
}

fn sort(file: cli.File) {
  // Hands are sorted only with the file's largest routine and its sizes.
  claim before pieces.Piece.sort(_, used, sizes) {
    any load(_) returned loaded {
      loaded.routines.last()?.network == used.network and loaded.sizes == sizes
    }
  }

  // A bundle's largest routine sorts the shorter hands too, which are padded for it.
  loaded = load(file)
  largest = loaded.routines.last() else panic("a file has at least one routine")
  pipeline.sort_input(largest, loaded.sizes)
}

fn run_trial(file: cli.File, options: TrialOptions) {
  claim before trial.compare(used, _, _) {
    any load(_) returned loaded { loaded.routines.any(verified => verified.network == used) }
  }

  var report = ""
  for verified in load(file).routines {
    tally = trial.compare(verified.network, options.hands, options.seed) catch e {
      panic("a verified routine is wrong: {e}")
    }

    report.add("{reports.passed_trial(verified.network, tally)}\n")
  }

  io.write_stdout(report)
}

fn run(command: Command) {
  // `sort` prints only its pieces, and the other commands only by `write_stdout`.
  claim never uses Stdout except [io.write_stdout, pipeline.print_piece]
  claim if command is :sort(_) {
    io.write_stdout never called
  } else {
    pipeline.print_piece never called
  }

  // Those print one answer, and succeed only if they have.
  claim io.write_stdout.calls.size <= 1
  claim if succeeds and command is not :sort(_) { io.write_stdout returned _ }

  // A command that names a routine succeeds only if that routine has passed.
  claim if succeeds {
    match command {
      :search(_, _) | :bundle(_, _) => true
      :check(file) | :sort(file) | :trial(file, _) => load(file) returned _
    }
  }

  match command {
    :search(hand_size, options) => print_shortest(hand_size, options)
    :bundle(size, options) => print_bundle(size, options)
    :check(file) => check(file)
    :sort(file) => sort(file)
    :trial(file, options) => run_trial(file, options)
  }
}

fn main() -> u8 {
  command = command_line.read() catch e { return cli.report(e) }

  run(command) catch e {
    return match e {
      Rejected(rejected) => io.report(1, "sortnet: {system.unquoted_line(rejected.message)}")
      BadNote(bad) => io.report(2, "sortnet: --note {bad.reason}")
      NoteTooLong(_) =>
        io.report(2, "sortnet: --note is too long: {system.unquoted_line(routine_file.size_rule)}")
      SameFile(_) => io.report(
        2,
        "sortnet: standard input and output are the same file, so sort could read its own hands",
      )
      io.Error(reason) => io.report(2, "sortnet: {reason}")
    }
  }

  0
}

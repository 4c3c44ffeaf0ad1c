// The commands and their options. The comments on them are the text of `--help`.
import cli
import system
import ./network { HandSize, max_hand_size }
import ./routine { smallest_in_bundle }
import ./search { Budget }
import ./trial { HandCount }

pub type BundleSize = Int where smallest_in_bundle <= it <= max_hand_size

// Finds short sorting networks for hands of up to 16 tiles, and writes them as C.
pub type Command =
  | search(size: HandSize, SearchOptions)  // print the shortest routine that a search finds
  // print a routine for each size from 2 to SIZE, and a function that chooses among them
  | bundle(size: BundleSize, SearchOptions)
  | check(routine: cli.File)  // run a routine on every hand of zeros and ones
  | sort(routine: cli.File)   // sort the hands on standard input, one to a line
  // compare a routine with insertion sort on made-up hands
  | trial(routine: cli.File, TrialOptions)

pub data SearchOptions {
  budget: Budget = 1_000_000,  // how many candidates to try
  seed: u64 = 1,               // chooses the mutations
  note: cli.AnyText?,          // one line of your own, for a comment in each routine
}

pub data TrialOptions {
  hands: HandCount = 1_000_000,  // how many hands to deal
  seed: u64 = 1,                 // chooses the hands
}

Command is cli.Cli
SearchOptions is cli.Cli { note as "--note TEXT" }
TrialOptions is cli.Cli

// Returns the command that was typed, or fails with an error for `cli.report`.
pub fn read() -> Command {
  cli.read<Command>("sortnet") catch e { fail clarified(e) }
}

// std/cli escapes some of an argument's bytes, and a note needs those that were typed.
pub fn SearchOptions.typed_note(self) -> List<u8> {
  if @note is some(argument) { system.raw_name_bytes(argument.text()) } else { [] }
}

// Rewords the errors that would mislead in std/cli's own words.
fn clarified(take e: cli.Error) -> cli.Error {
  match e.reason {
    // std/cli gives the range only for a size that fits in an Int.
    :bad_number | :invalid if e.command == "bundle" and "{e.name}" == "SIZE" =>
      cli.invalid("sortnet", "SIZE must be {smallest_in_bundle} to {max_hand_size}")
    // A note may start with a dash, so in `--note --seed 4`, std/cli sees only that 4 is left over.
    :too_many if has_option_as_note() =>
      cli.invalid("sortnet", "--note needs a value after it: TEXT")
    else => e
  }
}

fn has_option_as_note() -> Bool {
  words = Env.args()
  for at in 1..words.size {
    if words[at - 1] == "--note" and is_other_option(words[at]) { return true }
  }

  false
}

// Given the name of one of the options by itself, std/cli asks for its value.
fn is_other_option(word: Str) -> Bool {
  _ = cli.parse<SearchOptions>("sortnet", [word]) catch e {
    return e.reason is :missing_value and word != "--note"
  }

  false
}

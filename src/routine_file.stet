// Loads the file of a routine or a bundle, and prints a new one, within one limit on its size.
import cli
import io
import ./hands { Sizes }
import ./reports { Rejected }
import ./routine
import ./zero_one { Verified }

const max_bytes = 1_048_576

pub const size_rule = "a routine's file may have at most {max_bytes.with_commas()} bytes"

// A file's routines, smallest first, and the sizes of hand that `sort` takes with them.
pub type Loaded { pub readonly routines: List<Verified>, pub readonly sizes: Sizes }
  claim @routines.last()?.network.hand_size == @sizes.most()

// What would be printed is too large to read back, and only a note can make it so.
pub type NoteTooLong {}

// Every command that uses a routine checks it first, since its file may have been edited.
pub fn load(file: cli.File) -> Loaded {
  claim if succeeds {
    any io.read_text(path, _) returned text {
      path == file.path()
        and routine.read(text) returns contents
        and result.routines.map(verified => verified.network) == contents.networks()
        and match contents {
          :single(network) => result.sizes == :exactly(network.hand_size)
          :bundle(networks) => result.sizes is :up_to(size) and size == networks.size + 1
        }
    }
  }

  text = io.read_text(file.path(), max_bytes) catch io.Error { reason: :too_large, .. } {
    fail Rejected { message: "{file.text()}: too large: {size_rule}" }
  }

  verify_all(routine.read(text)) catch e { fail Rejected { message: "{file.text()}: {e}" } }
}

fn verify_all(contents: routine.Contents) -> Loaded {
  match contents {
    :single(network) => Loaded {
      routines: [zero_one.verify(network)],
      sizes: :exactly(network.hand_size),
    }
    :bundle(networks) => Loaded {
      routines: networks.map(network => zero_one.verify(network)),
      sizes: :up_to(networks[networks.size - 1].hand_size),
    }
  }
}

pub fn print(text: Str) {
  if text.size > max_bytes { fail NoteTooLong {} }
  io.write_stdout(text)
}

// subway-playbook NETWORK FOLDER
import cli
import error
import io
import system
import ./display
import ./edition
import ./folder
import ./network_file
import ./playbook { Playbook }

claim never uses files except [files.read, folder.save]

// Writes a response page for every stretch of a subway that might be blocked.
data Options {
  network: cli.File,  // describes the lines, crossovers, power sections and trains
  out: cli.File,      // where the pages go: a new or empty folder, or an earlier playbook
}

Options is cli.Cli { network as "NETWORK", out as "FOLDER" }

const bad_network: u8 = 1
const cannot_read: u8 = 2
const cannot_write: u8 = 3

fn main() -> u8 {
  options = cli.read<Options>("subway-playbook") catch e { return cli.report(e) }
  text = io.read_text(options.network.path()) catch e { return report(cannot_read, e.unquoted()) }
  book = playbook_for(text) catch mistake {
    return report(bad_network, "{options.network}:{mistake.row}: {mistake.message}")
  }

  book_edition = edition.of(text, book)
  folder.save(options.out.path(), book, book_edition) catch e {
    return report(cannot_write, match e {
      folder.ForeignFile(file) =>
        "{options.out} wasn't replaced, as {file.name} in it isn't part of a playbook"
      io.Error(failure) => failure.unquoted()
      error.Error(failure) => "can't write {options.out}: {failure}"
    })
  }

  plans = book.plans.size.with_noun("plan", "plans")
  Console.print(
    "Wrote {plans} for {book.entries.size.with_commas()} blockages to {options.out} (edition {book_edition})."
  )
  0
}

fn playbook_for(network_text: Str) -> Playbook {
  file = network_file.read(network_text)
  book = Playbook(file.subway)
  size = book.subway.display else return book
  least = display.least_size(book)
  if size < least {
    fail file.heading.mistake("display has to be at least {least}, to say which platform to use")
  }

  book
}

fn report(exit_code: u8, message: Str) -> u8 {
  io.report(exit_code, "subway-playbook: {system.unquoted_line(message)}")
}

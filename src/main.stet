// untangle MAILBOX... [--people] [--family FILE] [--years YEARS] [--min-words N] [--out FILE]
import cli
import file_details
import grants
import io
import system
import ./archive { Archive }
import ./choice { Choice, MinWords, Years }
import ./family { BadLine, Family }
import ./letters
import ./mailboxes { Mailboxes, Message }
import ./manuscript
import ./people

// Turns family email into a dated manuscript of letters, without the repeated quotations.
data Options {
  mailboxes: MailboxList,  // mbox files or Maildir folders
  people: Bool,            // list every address, in place of the manuscript
  family: cli.File?,       // choose the mail between the people in this list
  years: Years?,           // choose the letters of a year or a range, such as 2004-2006
  min_words: MinWords?,    // leave out the messages that have fewer than N words
  out: cli.File?,          // save the manuscript or the list here, instead of printing it
}
  where not people or (family is none and years is none),
    "--people can't go with --family or --years",
    not people or min_words is none, "--people can't go with --min-words"

type MailboxList = List<cli.File> where it.size > 0, "name at least one mailbox"

Options is cli.Cli {
  mailboxes as "MAILBOX",
  family as "--family FILE",
  years as "--years YEARS",
  min_words as "--min-words N",
  out as "-o --out FILE"
}

// **The mailbox is never changed.** Saving the manuscript is the only way that a file is written.
claim never uses files except [files.read, io.save_or_print]
claim never uses io.save_or_print except [run]

type Failure { message: Text }

fn read_mailbox(mailbox: cli.File) -> List<Message> {
  if not io.exists(mailbox.path()) { fail io.error(mailbox.path(), :missing) }
  match Mailboxes.read(grants.readable(mailbox.path())) {
    :ok(messages) => messages
    :failed(e) => fail Failure { message: "can't read {mailbox.text()}: {e.message}" }
    else => fail Failure { message: "can't read {mailbox.text()}: the mail reader stopped" }
  }
}

fn read_family(list: cli.File) -> Family {
  Family.read(io.read_text(list.path())) catch BadLine(line) {
    fail Failure { message: "line {line.number} of {list.text()} {line.problem.message}" }
  }
}

fn refuse_to_overwrite(mailbox: cli.File, out: cli.File) {
  claim if succeeds {
    any saved: Path {
      file_details.resolve_link(out.path()) returned saved
        and io.is_same_file(saved, mailbox.path()) returned false
        and io.is_within(saved, mailbox.path()) returned false
    }
  }

  // A save follows a link, even to a file that isn't there yet.
  saved = file_details.resolve_link(out.path())
  if io.is_same_file(saved, mailbox.path()) or io.is_within(saved, mailbox.path()) {
    fail Failure { message: "--out would change the mailbox {mailbox.text()}" }
  }
}

// These are written where they stand, even if the shell has opened them on an ordinary file.
const streams = ["/dev/stdout", "/dev/stderr", "/dev/fd/1", "/dev/fd/2"]

fn refuse_to_replace(out: cli.File) {
  if streams.has(out.text()) { return }
  stat = io.stat(out.path()) else return
  if stat.kind is not :file or stat.size == 0 { return }

  start = io.open(out.path()).read_exact(0, manuscript.title.size)
  if start is not some(bytes) or bytes != manuscript.title.bytes {
    fail Failure { message: "--out would replace {out.text()}, which isn't an earlier manuscript" }
  }
}

fn run(options: Options) {
  // It's saved only where --out says, and only if that isn't any of the mailboxes or inside one.
  claim before io.save_or_print(path, _) {
    if options.out is some(out) {
      path == out.path()
        and every mailbox in options.mailboxes { refuse_to_overwrite(mailbox, out) returned _ }
    } else {
      path is none
    }
  }

  // **Saving never replaces an ordinary file, unless it's empty or an earlier manuscript.**
  claim before io.save_or_print(_, _) {
    if options.out is some(out) and not streams.has(out.text()) {
      any found: io.Stat? {
        io.stat(out.path()) returned found
          and if found is some(stat) and stat.kind is :file {
            stat.size == 0 or every contents: List<u8> {
              if io.holds(out.path().display(), contents) { contents.starts_with("FAMILY LETTERS") }
            }
          }
      }
    }
  }

  choice = Choice {
    family: options.family.map(list => read_family(list)),
    years: options.years,
    min_words: options.min_words,
  }

  var archive = Archive.new()
  for mailbox in options.mailboxes {
    if options.out is some(out) { refuse_to_overwrite(mailbox, out) }
    archive.add(mailbox.text(), read_mailbox(mailbox))
  }

  mail = archive.in_order()
  text = if options.people {
    people.list(mail)
  } else {
    manuscript.typeset(letters.untangle(mail, choice))
  }

  if options.out is some(out) { refuse_to_replace(out) }
  io.save_or_print(options.out?.path(), add => add(text))
}

fn main() -> u8 {
  options = cli.read<Options>("untangle") catch e { return cli.report(e) }
  run(options) catch e {
    message = match e {
      Failure(failure) => failure.message
      io.Error(reason) => "{reason}"
    }

    return io.report(1, "untangle: {system.unquoted_line(message)}")
  }

  0
}

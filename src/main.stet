// The command line and the exit codes: 1 for a request that's refused, 2 for a command line or a
// file that can't be used, and 3 if the work was done but its report couldn't be printed.
import cli
import io
import system
import time { Date }
import zone
import ./commands { CorrectionOptions, SessionOptions, SignOffOptions }
import ./estimate { Mark }
import ./names { Id }
import ./record { Record }
import ./school

// A record's own claims say what each change does. These say that there's no way around them: each
// change has one command, which can't get hold of any record but the one that it's changing.
claim never uses files except [files.read, school.enroll, school.change_record]
claim never uses Record.new except [school.enroll]
claim never uses school.read_record except [commands.next, commands.status, commands.history]
claim never uses Record.from_saved except [school.read_record, school.change_record]
claim never uses Record.enter except [commands.record_session]
claim never uses Record.remove except [commands.remove]
claim never uses Record.correct except [commands.correct]
claim never uses Record.sign_off except [commands.sign_off]
claim never uses Record.withdraw except [commands.withdraw]

// Tracks a trainee controller's skills, and chooses the next simulator exercise.
data Options {
  school: cli.File?,  // the folder that has catalog.json, if it isn't this one
  today: Date?,       // act as if today were this day, as in 2027-01-08
  command: Command,
}

type Command =
  // look for mistakes in the catalog
  | check
  // start a trainee's record
  | enroll(trainee: Id)
  // enter a session, whose result is pass, prompted or fail
  | record(trainee: Id, exercise: Id, result: Mark, SessionOptions)
  // recommend an exercise, and list the skills that are ready for sign-off
  | next(trainee: Id)
  // show each skill's estimate and successes
  | status(trainee: Id)
  // sign off a skill that's ready
  | sign_off(trainee: Id, skill: Id, SignOffOptions)
  // take a sign-off back
  | withdraw(trainee: Id, skill: Id)
  // list the sessions
  | history(trainee: Id)
  // take out a session that was entered by mistake, by its number
  | remove(trainee: Id, session: Int)
  // change a session's date or traffic, by its number
  | correct(trainee: Id, session: Int, CorrectionOptions)

Options is cli.Cli {
  school as "--school FOLDER", today as "--today DATE", command as "COMMAND"
}

fn run(options: Options) -> Text {
  // No command makes another's change, even by calling that command's function.
  claim if options.command is not :enroll(..) { school.enroll never called }
  claim if options.command is not :record(..) { Record.enter never called }
  claim if options.command is not :remove(..) { Record.remove never called }
  claim if options.command is not :correct(..) { Record.correct never called }
  claim if options.command is not :sign_off(..) { Record.sign_off never called }
  claim if options.command is not :withdraw(..) { Record.withdraw never called }
  claim if options.command is :check | :enroll(..) | :next(..) | :status(..) | :history(..) {
    school.change_record never called
  }

  folder = options.school?.path() else "."
  today = options.today else school.local_date()
  match options.command {
    :check => commands.check(folder)
    :enroll(trainee) => commands.enroll(folder, trainee)
    :record(trainee, exercise, result, session) =>
      commands.record_session(folder, today, trainee, exercise, result, session)
    :next(trainee) => commands.next(folder, today, trainee)
    :status(trainee) => commands.status(folder, today, trainee)
    :sign_off(trainee, skill, signer) => commands.sign_off(folder, today, trainee, skill, signer.by)
    :withdraw(trainee, skill) => commands.withdraw(folder, trainee, skill)
    :history(trainee) => commands.history(folder, trainee)
    :remove(trainee, session) => commands.remove(folder, trainee, session)
    :correct(trainee, session, fix) => commands.correct(folder, today, trainee, session, fix)
  }
}

fn stop(exit_code: u8, message: Str) -> u8 {
  io.report(exit_code, "trainee: {system.unquoted_line(message)}")
}

fn main() -> u8 {
  options = cli.read<Options>("trainee", reject_repeats: true) catch e { return cli.report(e) }
  output = run(options) catch e {
    return match e {
      commands.Refused(refused) => stop(1, refused.message)
      school.EnrollmentError(:not_enrolled(trainee)) => stop(1, "{trainee} isn't enrolled")
      school.EnrollmentError(:already_enrolled(trainee)) => stop(1, "{trainee} is already enrolled")
      school.UnreadableFile(file) => stop(2, file.message)
      io.Error(reason) => stop(2, reason.unquoted())
      zone.UnknownZone(unknown) => stop(2, "{unknown}")
    }
  }

  io.write_stdout(output) catch e { return stop(3, "the output was lost: {e}") }
  0
}

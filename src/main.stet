// The command: it reads the files, replays the journal and prints the library's answer.
import cli
import io
import system
import time { Date }
import workshop { Workshop }
import zone
import workshop/jobs { Job }
import workshop/journal
import workshop/plan { Plan }
import workshop/roster { Supervisors }
import ./display

// Says what supervision carpentry apprentices need, and what still blocks their exam.
data Options {
  as_of: Date?,  // take DATE for today, and leave out later events
  command: Command,
}

type Command =
  | status(plan: cli.File, journal: cli.File)  // show the level in each skill and on each machine
  | jobs(plan: cli.File, journal: cli.File, jobs: cli.File, JobOptions)  // say who may do each job
  // say who goes to which job
  | roster(plan: cli.File, journal: cli.File, jobs: cli.File, RosterOptions)
  | exam(plan: cli.File, journal: cli.File)  // list what still blocks each exam

data JobOptions {
  on: Date?,  // the day of the jobs, if it isn't tomorrow
}

data RosterOptions {
  on: Date?,                     // the day of the roster, if it isn't tomorrow
  supervisors: Supervisors = 1,  // how many can supervise that day
}

Options is cli.Cli { as_of as "--as-of DATE", command as "COMMAND" }
JobOptions is cli.Cli { on as "--on DATE" }
RosterOptions is cli.Cli { on as "--on DATE", supervisors as "--supervisors N" }

// Each case holds the message for the user.
type Failure = refused(Text) | unreadable(Text)

fn read_file(file: cli.File) -> Text {
  io.read_text(file.path()) catch e { fail Failure.unreadable("{e}") }
}

fn local_date() -> Date {
  here = zone.local(system.time_zone()) catch e { fail Failure.unreadable("{e}") }
  here.to_local(Clock.now()).date
}

fn load(plan_file: cli.File, journal_file: cli.File, as_of: Date?) -> Workshop {
  plan_text = read_file(plan_file)
  journal_text = read_file(journal_file)
  training_plan = Plan.from_json(plan_text) catch e { fail Failure.refused("plan: {e}") }
  var events = journal.from_json_lines(journal_text) catch e {
    fail Failure.refused("journal: {e}")
  }

  // Without --as-of a later event is refused, since it may be a mishap with a mistyped date.
  if as_of is some(last_day) { journal.look_back(edit events, last_day) }
  today = as_of else local_date()
  workshop.replay(training_plan, events, today) catch e { fail Failure.refused("journal: {e}") }
}

fn load_jobs(jobs_file: cli.File) -> List<Job> {
  jobs_text = read_file(jobs_file)
  jobs.from_json(jobs_text) catch e { fail Failure.refused("jobs: {e}") }
}

fn day_of_jobs(replayed: Workshop, on: Date?) -> Date {
  on else replayed.today.plus_days(1) else fail Failure.refused("the calendar ends today")
}

fn staff_jobs(replayed: Workshop, jobs_file: cli.File, on: Date?) -> Text {
  wanted = load_jobs(jobs_file)
  day = day_of_jobs(replayed, on)
  staffed = jobs.staff(replayed, wanted, day) catch e { fail Failure.refused("jobs: {e}") }
  display.staffing(staffed, day)
}

fn make_roster(replayed: Workshop, jobs_file: cli.File, options: RosterOptions) -> Text {
  wanted = load_jobs(jobs_file)
  day = day_of_jobs(replayed, options.on)
  made = roster.make(replayed, wanted, day, options.supervisors) catch e {
    fail Failure.refused("jobs: {e}")
  }

  display.day_roster(made, wanted, day, options.supervisors)
}

fn answer(options: Options) -> Text {
  match options.command {
    :status(plan_file, journal_file) => display.status(load(plan_file, journal_file, options.as_of))
    :jobs(plan_file, journal_file, jobs_file, job_options) =>
      staff_jobs(load(plan_file, journal_file, options.as_of), jobs_file, job_options.on)
    :roster(plan_file, journal_file, jobs_file, roster_options) =>
      make_roster(load(plan_file, journal_file, options.as_of), jobs_file, roster_options)
    :exam(plan_file, journal_file) =>
      display.exam_outlooks(load(plan_file, journal_file, options.as_of))
  }
}

// Prints the message on standard error, with any control characters escaped, and returns the code.
fn report_error(exit_code: u8, message: Str) -> u8 {
  io.report(exit_code, "apprentices: {system.unquoted_line(message)}")
}

fn main() -> u8 {
  options = cli.read<Options>("apprentices") catch e { return cli.report(e) }
  output = answer(options) catch failure {
    return match failure {
      :refused(message) => report_error(1, message)
      :unreadable(message) => report_error(2, message)
    }
  }

  io.with_stdout(print => print(output)) catch e {
    return report_error(3, "the output is incomplete: {e.text()}")
  }

  0
}

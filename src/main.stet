// distributor --config FILE --data FOLDER COMMAND
import cli
import client
import io
import settings
import ./config { Office }
import ./courier
import ./hours
import ./inbox { Inbox }
import ./journal
import ./reports
import ./worker

// So the courier's claims cover every call that the program makes.
claim never uses network except [courier.post]

// Passes dated registry changes to municipal offices.
data Options {
  config: cli.File,  // the list of offices
  data: cli.File,    // where inbox/, refused/ and journal/ are
  command: Command,
}

Options is cli.Cli {
  config as "--config FILE", data as "--data FOLDER", command as "COMMAND"
}

type Command =
  | run(Run)            // take batches from the inbox, and deliver notices
  | status              // print how far each office has got
  | view(office: Text)  // print what an office should hold today

data Run is cli.Cli {
  once: Bool,  // exit when there's nothing more to do for now
}

fn run_worker(data: Path, offices: [Office], run: Run) -> u8 {
  // The worker logs each failed call itself.
  with Http = client.new_pool(quiet: true) {
    if worker.run(data, offices, if run.once { :once } else { :keep_running }) { 0 } else { 3 }
  }
}

fn print_status(data: Path, offices: [Office]) -> u8 {
  status = reports.status(journal.read(data), offices, hours.germany().to_local(Clock.now()))
  inbox = Inbox.at(data)
  io.write_stdout(
    "inbox: {inbox.count_waiting()} waiting, {inbox.count_refused()} refused\n{status}"
  )
  0
}

fn print_view(data: Path, offices: [Office], name: Str) -> u8 {
  office = offices.first_where(office => office.name == name)
    else return io.report(2, "distributor: no office is named {name}")
  today = hours.germany().to_local(Clock.now()).date
  io.write_stdout(reports.view(journal.read(data), office.permit, today))
  0
}

fn execute(command: Command, data: Path, offices: [Office]) -> u8 {
  match command {
    :run(run) => run_worker(data, offices, run)
    :status => print_status(data, offices)
    :view(name) => print_view(data, offices, name)
  }
}

fn main() -> u8 {
  options = cli.read<Options>("distributor") catch e { return cli.report(e) }
  offices = settings.load(() => config.read(cli.given<Options>().config.path())) catch e {
    return io.report(2, "distributor: {e}")
  }

  execute(options.command, options.data.path(), offices) catch e {
    io.report(1, "distributor: {e}")
  }
}

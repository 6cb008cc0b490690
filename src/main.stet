// The command line of shapejoin.
import cli
import io
import system
import ./budget { Budget, default_budget }
import ./records
import ./store { Side }
import ./tables

// Finds every building within a given distance of a road, in tables too large for memory.
type Command =
  | load(store: cli.File, side: Side, file: cli.FileOrDash, Load)  // replace the roads or buildings
  | status(store: cli.File)                                        // describe the tables

data Load {
  memory: Budget = default_budget,  // use about this much memory
}

Command is cli.Cli
Load is cli.Cli { memory as "--memory SIZE" }

fn table_line(side: Side, stamp: tables.Stamp?) -> Text {
  rows = stamp?.rows else return "{side.name}: not loaded"
  "{side.name}: {rows.with_noun("shape", "shapes")}"
}

fn load(folder: Path, side: Side, file: Path?, options: Load) {
  input = io.reader_or_stdin(file)
  stamp = store.open_or_create(folder).load(side, input, options.memory)
  Console.print(table_line(side, stamp))
}

fn status(folder: Path) {
  opened = store.open(folder)
  for side in Side.all {
    Console.print(table_line(side, opened.open_table(side)?.stamp))
  }
}

fn run(command: Command) {
  match command {
    :load(folder, side, file, options) => load(folder.path(), side, file.path(), options)
    :status(folder) => status(folder.path())
  }
}

fn describe_line(bad: tables.BadLine) -> Text {
  column = bad.column else return "line {bad.line}: {bad.problem}"
  "line {bad.line}, column {column}: {bad.problem}"
}

fn main() -> u8 {
  command = cli.read<Command>("shapejoin") catch e { return cli.report(e) }
  run(command) catch e {
    return match e {
      tables.BadLine(bad) => io.report(1, "shapejoin: {system.unquoted_line(describe_line(bad))}")
      store.Refusal(refusal) => io.report(1, "shapejoin: {refusal}")
      records.Damaged(damage) => io.report(3, "shapejoin: {damage}")
      io.Error(error) => io.report(3, "shapejoin: {error}")
    }
  }

  0
}

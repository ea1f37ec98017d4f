// The `nest` command, which reads its arguments and turns failures into messages and exit codes.
import cli
import io
import scan
import system
import ./catalog
import ./changes
import ./queries
import ./storage/nodes
import ./storage/store

// A database's files are changed only through its open folder, and only in these ways.
claim never uses files except [
  files.read,
  io.make_folders,
  io.Folder.open_to_edit,
  io.Folder.lock,
  io.Folder.open_to_write,
  io.Folder.save,
  io.Folder.remove,
  io.File.lock,
  io.File.write_at,
  io.File.resize,
  io.File.sync,
]

// Nothing replaces a database's head but a commit.
claim never uses io.Folder.save except [store.Store.commit]

// Nothing writes to a file of nodes but a flush, and no file is removed before there's a commit.
claim never uses io.File.write_at except [nodes.NodeFile.flush]
claim before io.Folder.remove(_, _, _) { store.Store.commit returned _ }

// Keeps tables in a folder, and fetches nested records from them in a few flat queries.
// A SCHEMA, CHANGES or REQUEST of - is read from standard input.
data Options { command: Command }

type Command =
  | define(database: cli.File, schema: cli.FileOrDash)  // create a database, or change its schema
  | schema(database: cli.File)                          // print the schema
  | write(database: cli.File, changes: cli.FileOrDash)  // put and delete rows, all or nothing
  | query(database: cli.File, request: Text, Query)     // print nested records as JSON
  | compact(database: cli.File)                         // reclaim unused space now

data Query {
  plans: Bool,  // also print the flat queries, and how each read its table
}

Options is cli.Cli { command as "COMMAND" }

// Reads standard input if there's no path.
fn read_text(path: Path?) -> Text {
  reader = io.reader_or_stdin(path)
  name = reader.name
  reader.read_all().into_text() else fail io.Error { path: name, reason: :not_utf8 }
}

fn run(command: Command) {
  match command {
    :define(folder, file) => catalog.define(folder.path(), read_text(file.path()))
    :schema(folder) => io.write_stdout(store.open(folder.path()).catalog())
    :write(folder, file) => changes.write(folder.path(), io.reader_or_stdin(file.path()).read_all())
    :compact(folder) => store.compact(folder.path())
    :query(folder, request, options) => {
      text = if request == "-" { read_text(none) } else { request }
      io.with_stdout(write => queries.answer(store.open(folder.path()), text, options.plans, write))
    }
  }
}

table Outcome | exit_code: u8 {
  refused     | 1
  unavailable | 2
  damaged     | 3
}

fn report(outcome: Outcome, message: Str) -> u8 {
  io.report(outcome.exit_code, "nest: {system.unquoted_line(message)}")
}

fn main() -> u8 {
  options = cli.read<Options>("nest") catch e { return cli.report(e) }
  run(options.command) catch failure {
    return match failure {
      scan.ParseError(e) => report(:refused, "line {e.line}, column {e.column}: {e.message}")
      TooDeep(_) => report(:refused, "the request is nested too deeply")
      changes.BadChange(e) => report(:refused, "line {e.line_number}: {e.problem}")
      catalog.Incompatible(e) => report(:refused, e.problem)
      store.Missing(_) => report(:unavailable, "there's no database in that folder")
      io.Error(e) => report(:unavailable, e.unquoted())
      nodes.Damaged(e) => report(:damaged, "the database is damaged: {e.problem}")
    }
  }

  0
}

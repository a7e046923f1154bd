// bootparams checks a boot entry's kernel command line against a schema.
import cli
import io
import printf
import system
import ./approval
import ./entry { Entry }
import ./schema { Schema }

// Checks a boot entry's kernel parameters against a schema.
type Command =
  | check(entry: cli.File, CheckOptions)  // list the problems, and change nothing

data CheckOptions {
  schema: cli.File,  // the parameters and values that are allowed
}

Command is cli.Cli
CheckOptions is cli.Cli { schema as "--schema FILE" }

// A file's contents can't be used.
type BadInput { message: Text }

fn load_schema(path: Path) -> Schema {
  schema.parse(io.read_text(path)) catch schema.SchemaError(e) {
    fail BadInput { message: "{path}:{e.line_number}: {e.message}" }
  }
}

fn load_entry(path: Path) -> Entry {
  entry.parse(io.read(path)) catch entry.EntryError(e) {
    fail BadInput { message: "{path}: {e.message}" }
  }
}

fn check(schema_path: Path, entry_path: Path) -> u8 {
  :refused(problems) =
    approval.judge(load_schema(schema_path), load_entry(entry_path).line) else return 0

  io.with_stdout(
    add => for problem in problems {
      add(printf.replace_control_chars("{entry_path}: {problem.message()}") + "\n")
    }
  )

  1
}

fn report(exit_code: u8, message: Str) -> u8 {
  io.report(exit_code, "bootparams: {system.unquoted_line(message)}")
}

fn main() -> u8 {
  command = cli.read<Command>("bootparams") catch e { return cli.report(e) }
  match command {
    :check(file, options) => check(options.schema.path(), file.path())
  } catch failure {
    match failure {
      BadInput(e) => report(2, e.message)
      io.Error(e) => report(2, e.unquoted())
    }
  }
}

// Helpers that run the real main on a simulated machine. The tests that use them are beside the
// modules that they're about.
import server/scenarios { CommandResult, read_file, run_command, write_file }

pub fn with_tool(scene: fn()) { scenarios.run(main, autostart: false, scene) }

pub fn refusal(exit_code: Int, message: Str) -> CommandResult {
  CommandResult { exit_code, stderr: "affixer: {message}\n" }
}

// Writes the list as list.tsv, and builds it in the folder out, which has to succeed.
pub fn build_list(list: Str, options: Str = "") -> CommandResult {
  write_file("list.tsv", list)
  built = run_command("build list.tsv -o out {options}")
  expect built.exit_code == 0
  built
}

pub fn saved_pair() -> (Text?, Text?) { (read_file("out/words.aff"), read_file("out/words.dic")) }

// The same, where a build has succeeded.
pub fn built_pair() -> (Text, Text) {
  (some(aff), some(dic)) = saved_pair() else panic("a build that succeeds saves both files")
  (aff, dic)
}

pub fn expand_saved() -> CommandResult { run_command("expand out/words.aff out/words.dic") }

pub fn different(texts: [Text]) -> List<Text> { Set.of(texts).keys().sorted() }

// What expand should print for this list, which has no blank lines.
pub fn spellings_in(list: Str) -> Text {
  forms = list.lines().map(line => "{line.split('\t').get(1) else line}")
  different(forms).map(form => "{form}\n").join("")
}

// Splits a row of the report.
pub fn cells(row: Str) -> List<Text> {
  row.split_text("  ").map(cell => "{cell.trim()}").filter(cell => cell != "")
}

// The figures of a report that has no labels, with spaces between them.
pub fn figures(built: CommandResult) -> Text {
  built.stdout.lines().map(row => cells(row)[1]).join(" ")
}

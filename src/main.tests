// These tests run the real main on a simulated machine.
import server/scenarios { CommandResult, run_command, write_file }

fn with_tool(scene: fn()) { scenarios.run(main, autostart: false, scene) }

fn refusal(exit_code: Int, message: Str) -> CommandResult {
  CommandResult { exit_code, stderr: "affixer: {message}\n" }
}

const plural_aff = "SET UTF-8\nFLAG num\n\nSFX 1 N 1\nSFX 1 0 s .\n"

test "expand prints each spelling once, in order" with scenarios {
  with_tool(() => {
    write_file("a.aff", plural_aff)
    write_file("a.dic", "3\ndog/1\ncat/1\ncats\n")
    expect run_command("expand a.aff a.dic") == CommandResult { stdout: "cat\ncats\ndog\ndogs\n" }
  })
}

test "expand says which file is wrong, and where" with scenarios {
  with_tool(() => {
    write_file("a.aff", plural_aff)
    write_file("a.dic", "1\ndog/2\n")
    write_file("latin1.dic", [u8(0xe9)])
    expect run_command("expand a.aff a.dic")
      == refusal(1, "a.dic:2: the entry names a group that the rules don't have")
    expect run_command("expand a.dic a.aff")
      == refusal(1, "a.dic:1: expected SET UTF-8, and then FLAG num")
    expect run_command("expand a.aff latin1.dic").exit_code == 1
    expect run_command("expand a.aff b.dic") == refusal(2, "b.dic: no such file or folder")
  })
}

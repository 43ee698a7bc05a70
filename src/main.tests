// These tests run the real main on a simulated machine.
import server/scenarios { CommandResult, run_command, write_file }

fn with_tool(scene: fn()) { scenarios.run(main, autostart: false, scene) }

test "read shows what each phrase stands for" with scenarios {
  with_tool(() => {
    expect run_command("read 'about 1820' n.d. Ming") == CommandResult {
      stdout: """
        about 1820  1810–1830, likeliest 1820
        n.d.        undated
        Ming        not understood: not a known way to write a date

        """,
    }

    expect run_command("read").exit_code == 2
  })
}

test "the curator prints the conventions, edits them and passes them back" with scenarios {
  with_tool(() => {
    write_file("ours", run_command("conventions").stdout.replace("about = 10", "about = 3"))
    expect run_command("read -c ours c.1820")
      == CommandResult { stdout: "c.1820  1817–1823, likeliest 1820\n" }

    write_file("ours", "about = lots")
    expect run_command("read -c ours c.1820") == CommandResult {
      exit_code: 1,
      stderr: "datehist: ours, line 1: expected a number of years\n",
    }

    expect run_command("read -c theirs c.1820")
      == CommandResult { exit_code: 2, stderr: "datehist: theirs: no such file or folder\n" }
  })
}

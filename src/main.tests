// These tests run the real main on a simulated machine.
import server/scenarios { CommandResult, run_command }

fn with_tool(scene: fn()) { scenarios.run(main, autostart: false, scene) }

test "read shows what each phrase stands for" with scenarios {
  with_tool(() => {
    expect run_command("read 'about 1820' n.d. Ming") == CommandResult {
      stdout: """
        about 1820  1810–1830, likeliest 1820
        n.d.        undated
        Ming        not understood: not a known way to write a date

        """,
    }

    expect run_command("read").exit_code == 2
  })
}

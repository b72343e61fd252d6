// These tests run the real main on a simulated machine.
import server/scenarios { CommandResult, run_command, write_file }

fn with_tool(scene: fn()) { scenarios.run(main, autostart: false, scene) }

test "the builds are the visible folders that have a record" with scenarios {
  with_tool(() => {
    for name in ["one", ".upload"] {
      write_file("n/{name}/build.json", `{"branch":"main","changes":7,"platforms":{}}`)
    }

    write_file("n/docs/index.html", "")
    write_file("n/README", "")
    expect run_command("plan n") == CommandResult { stdout: "one main 7\n" }
  })
}

test "a damaged record or a missing folder is an error" with scenarios {
  with_tool(() => {
    write_file("n/one/build.json", `{"branch":"main","changes":-7,"platforms":{}}`)
    expect run_command("plan n") == CommandResult {
      exit_code: 2,
      stderr: "nightlies: n/one/build.json: \"changes\": can't be negative\n",
    }

    expect run_command("plan x")
      == CommandResult { exit_code: 2, stderr: "nightlies: x: no such file or folder\n" }
  })
}

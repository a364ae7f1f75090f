import server/scenarios { CommandResult, run_command }

fn with_tool(scene: fn()) { scenarios.run(main, autostart: false, scene) }

test "check" with scenarios {
  with_tool(() => {
    expect run_command("-r testdata/farm check") == CommandResult { stdout: "40 animals loaded.\n" }
  })
}

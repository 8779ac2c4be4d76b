// These tests run the real main on a simulated machine.
import server/scenarios { CommandResult, run_command, write_file }

fn with_tool(scene: fn()) {
  export = `{"orders":[{"id":"1","currency":"EUR","payments":[{"amount":5}]}]}`
  scenarios.run(main, autostart: false, files: [("orders.json", export)], scene)
}

test "an export is read, or refused with the reason" with scenarios {
  with_tool(() => {
    expect run_command("orders.json") == CommandResult { stdout: "1 5.00\n" }
    expect run_command("x")
      == CommandResult { exit_code: 2, stderr: "taxdocs: \"x\": no such file or folder\n" }
    write_file("bad.json", `{"orders":[{"id":"1"}]}`)
    expect run_command("bad.json").stderr
      == "taxdocs: bad.json: \"orders[0].currency\": is needed\n"
  })
}

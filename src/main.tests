// These tests run the real main on a simulated machine.
import server/scenarios { becomes_true, run_command, start_command }

fn with_tool(scene: fn()) { scenarios.run(main, autostart: false, scene) }

test "a seed replays the same evening" with scenarios {
  with_tool(() => {
    first = run_command("--seed 7", input: "spill\nspill\n")
    expect first.exit_code == 0 and first.stdout.contains("Round 2 of 9")
    expect run_command("--seed 7", input: "spill\nspill\n") == first
    expect run_command("--seed 8", input: "spill\nspill\n") != first
    expect run_command("--seed seven").exit_code == 2
  })
}

test "each line is answered before the next is read, and the end of input closes up"
    with scenarios {
  with_tool(() => {
    process = start_command("--seed 7")
    process.type_text("spill\n")
    expect becomes_true(1s, () => process.stdout().contains("<< closer"))
    process.close_input()
    expect process.wait_for_exit(1s) == 0
    expect process.stdout().contains("Closing time")
  })
}

test "at a terminal, she takes longer to answer when she's icy" with scenarios {
  with_tool(() => {
    process = start_command("--seed 7", has_terminal: true)
    expect becomes_true(2s, () => process.terminal_output().contains("> "))
    process.type_text("idiot\n")
    expect becomes_true(1s, () => process.terminal_output().contains("turns icy"))
    process.type_text("idiot\n")
    expect not becomes_true(1500ms, () => process.terminal_output().contains("(icy)"))
    expect becomes_true(1s, () => process.terminal_output().contains("(icy)"))
  })
}

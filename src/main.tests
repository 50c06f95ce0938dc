// These tests run the real main on a simulated machine.
import server/scenarios { becomes_true, run_command, start_command }

fn with_tool(scene: fn()) { scenarios.run(main, autostart: false, scene) }

test "each line is answered before the next is read" with scenarios {
  with_tool(() => {
    process = start_command("")
    expect becomes_true(1s, () => process.stdout().ends_with("Press Enter to go on.\n"))
    process.type_text("\n")
    expect becomes_true(1s, () => process.stdout().contains("In what order, Chair?"))
    process.type_text("n p l\n")
    expect becomes_true(1s, () => process.stdout().contains("hankering for lentils"))
    process.type_text("quit\n")
    expect process.wait_for_exit(1s) == 0
  })
}

test "the end of the input adjourns the house, in a recess or a sitting" with scenarios {
  with_tool(() => {
    run = run_command("", input: each("\np l n", "\np l n\n\n"))
    expect run.exit_code == 0 and run.stderr == ""
    expect run.stdout.contains("hankering for noodles")
    expect run.stdout.ends_with("is perfectly all right.\n")
  })
}

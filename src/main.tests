// These tests run the real main on a simulated machine.
import server/scenarios { CommandResult, run_command }
import ./fodt { comment, file, p }

// Runs a test's commands on a machine where book.fodt has this body.
fn with_book(body: Str, scene: fn()) {
  source = file(body)
  scenarios.run(main, autostart: false, files: [("book.fodt", source), ("other", "<a/>")], scene)
}

fn refusal(message: Str) -> CommandResult {
  CommandResult { exit_code: 1, stderr: "sample-chapters: {message}\n" }
}

test "a manuscript is read, and other files are refused" with scenarios {
  with_book(p("It began.{comment("Too flat?")}"), () => {
    expect run_command("book.fodt --words 9") == CommandResult { stdout: "It began.\n" }
    expect run_command("other --words 9") == refusal("this isn't a flat OpenDocument text (.fodt)")
    expect run_command("x --words 9") == refusal("\"x\": no such file or folder")
  })
}

import system { FakeLog, FakeStdout }

test "the demo prints the outline and the direct trail" {
  var stdout = FakeStdout.new()
  code = with Console = edit stdout, Log = FakeLog.new() { main() }
  expect code == 0
  expect stdout.out.utf8_lossy().lines() == [
    "/help",
    "/billing",
    "side trip from /billing, 75 s:",
    "  /invoices",
    "  side trip from /invoices, 51 s:",
    "    /invoices/tax (dead end)",
    "    /invoices?page=2",
    "  /billing",
    "/sign-in",
    "/billing",
    "side trip from /billing, 32 s:",
    "  /plans (dead end)",
    "  /billing",
    "/refunds",
    "",
    "Direct trail: /help > /billing > /sign-in > /billing > /refunds",
    "It took 63 of the 170 seconds.",
  ]
}

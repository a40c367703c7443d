// The settings that the server refuses to start with. The scenes in which it runs are in scenes/,
// with a file for each topic.
import server/scenarios
import ./scenes/support/calls { token_of }

// Expects the server to stop before it touches its data, and to say why without showing a token.
fn expect_no_start(product_tokens: Str, reason: Str) {
  tokens = ["SALES_TOKENS=sam:{token_of("sam")}", "PRODUCT_TOKENS={product_tokens}"]
  scenarios.run(main, autostart: false, settings: tokens, () => {
    ended = scenarios.run_command("")
    expect ended.exit_code == 2
    expect ended.stderr.contains("PRODUCT_TOKENS") and ended.stderr.contains(reason)
    expect not ended.stderr.contains(token_of(""))
    expect scenarios.count_files_containing("") == 0
  })
}

test "the server won't start if a token is in both lists" with scenarios {
  product = each("search", "sam")
  expect_no_start("render:{token_of("render")},{product}:{token_of("sam")}", "also in SALES_TOKENS")
}

test "the server won't start with a product that no batch could list" with scenarios {
  product = each("a/b", "-a", "é", "a".repeat(65))
  expect_no_start("render:{token_of("render")},{product}:{token_of("odd")}", "no batch could list")
}

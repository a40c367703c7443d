// The job that saves checkpoints, and the answers before and after it has run.
import json
import server/scenarios { becomes_true, kill, start, stored_rows }
import ./support/calls {
  TestBatch, balance, correct_batch, correct_report, issue, report, usage, use_correction,
}
import ./support/replies { payments, totals }
import ./support/setup { batch_b, february, in_2026, in_march, with_acme }

fn checkpoint_count() -> Int { stored_rows("checkpoints").size }

test "checkpoints are saved in the background, and again after anything late" with scenarios {
  set_time_limit(120s)
  with_acme(() => {
    _ = issue(TestBatch { id: "b1", credits: 2_000 })
    for number in 1..=2_001 { _ = report("r{number.zero_pad(4)}", february(10), 1) }
    expect becomes_true(10s, () => checkpoint_count() == 2)
    expect payments(usage("?limit=2")) == ["r2001: unpaid 1", "r2000: b1 1"]

    // The answers are right at once, and the job's work survives a crash.
    _ = report("late", february(5), 1_500)
    expect totals(balance()) == [2_000, 0, 0, 1_501]
    kill()
    start([])
    expect becomes_true(10s, () => checkpoint_count() == 2)
    expect totals(balance()) == [2_000, 0, 0, 1_501]

    _ = issue(TestBatch { id: "backdated", credits: 1_500, expires_at: february(6) })
    expect totals(balance()) == [3_500, 0, 0, 1]
    expect becomes_true(10s, () => checkpoint_count() == 2)
    expect totals(balance()) == [3_500, 0, 0, 1]
    expect stored_rows("checkpoints_due").is_empty()
  })
}

test "correcting the earliest of 5,000 uses reworks the latest, and their checkpoints"
    with scenarios {
  set_time_limit(120s)
  with_acme(() => {
    _ = issue(TestBatch { ..batch_b(5_000), products: ["render"] })
    began = json.decode<Moment>(json.quote(in_2026("01-02")))
    for number in 0..5_000 { _ = report("u{number}", "{began + 1m * number}", 1) }
    expect becomes_true(10s, () => checkpoint_count() == 5)

    expect correct_report("u0", use_correction(1, in_2026("01-02"), 11)).status() == 201
    expect totals(in_march()) == [5_000, 0, 0, 10]
    expect payments(usage("?limit=10")) == List.filled_by(10, i => "u{4_999 - i}: unpaid 1")
    expect becomes_true(10s, () => checkpoint_count() == 5)

    expect correct_report("u0", use_correction(2, in_2026("02-01"), 11)).status() == 201
    moved: List<Text> = ["u0: B 1, unpaid 10", "u4999: B 1"]
    expect totals(in_march()) == [5_000, 0, 0, 10] and payments(usage("?limit=2")) == moved
    kill()
    start([])
    expect becomes_true(10s, () => checkpoint_count() == 5)
    expect totals(in_march()) == [5_000, 0, 0, 10] and payments(usage("?limit=2")) == moved

    expect correct_batch("B", batch_b(500).correction(1)).status() == 201
    expect totals(in_march()) == [500, 0, 0, 4_510]
    expect becomes_true(10s, () => checkpoint_count() == 5)
  })
}

// The pages of the usage and of the list of corrections, and their `next` and `from`.
import server/scenarios { kill, move_clock, start }
import ./support/calls {
  TestBatch, add_customer, correct_report, corrections, forgeries_of, issue, report, sales,
  second_page_of, usage, void_body,
}
import ./support/replies { expect_pages, is_bad_from, listed, payments }
import ./support/setup { add_history, february, in_2026, with_acme, with_one_job }

test "usage comes in pages, newest first, and each page counts the uses before it" with scenarios {
  with_acme(() => {
    expect usage().body == `{"usage":[],"next":null}`
    _ = issue(TestBatch { id: "b1" })
    for day in 1..=3 { _ = report("r{day}", february(day), 60) }

    first = usage("?limit=2")
    expect payments(first) == ["r3: unpaid 60", "r2: b1 40, unpaid 20"]
    second = usage("?limit=2&from={first.text_at("next")}")
    expect payments(second) == ["r1: b1 60"] and second.json_at("next") == "null"

    expect payments(usage("?until={february(2)}&limit=1")) == ["r2: b1 40, unpaid 20"]
    expect usage("?limit=501").status() == 400
    expect sales().get("/customers/nobody/usage").status() == 404
  })
}

test "pages of any size have each use once, even among uses at the same moment" with scenarios {
  with_acme(() => {
    _ = issue(TestBatch { id: "b1" })
    _ = report("later", february(3), 30)
    _ = report("r1", february(2), 40, product: "search")
    for id in ["r2", "r10", "r1"] { _ = report(id, february(2), 30) }

    expected: List<Text> = ["r1: b1 10, unpaid 30", "r2: b1 30", "r10: b1 30", "r1: b1 30"]
    for limit in 1..=5 {
      expect_pages(expected, limit, paging => usage("?until={february(2)}&{paging}"), payments)
    }
  })
}

test "the last accepted is listed first, though the clock goes back and more arrive between pages"
    with scenarios {
  with_acme(() => {
    for number in 1..=52 {
      _ = correct_report("r{number}", void_body(1))
      move_clock(-5m)
    }

    first = corrections()
    expect listed(first) == List.filled_by(50, i => "render r{52 - i} 1")

    _ = correct_report("r1", void_body(2))
    second = corrections("?from={first.text_at("next")}")
    expect listed(second) == ["render r2 1", "render r1 1"] and second.json_at("next") == "null"
  })
}

test "a from that isn't a next of that customer's same list is refused" with scenarios {
  with_one_job(() => {
    _ = add_customer("bolt")
    _ = report("job-2", in_2026("01-20"), 5)
    first = usage("?limit=1")
    next = first.text_at("next")
    expect payments(first) == ["job-2: A 5"]
    expect payments(usage("?limit=1&from={next}")) == ["job-1: A 80"]

    expect is_bad_from(usage("?from={in_2026("01-15")}")) and is_bad_from(usage("?from=zz"))
    expect is_bad_from(corrections("?from=zz")) and is_bad_from(corrections("?from={next}"))
    expect is_bad_from(sales().get("/customers/bolt/usage?from={next}"))

    // A next outlasts the use that its page ended with, and a restart.
    _ = correct_report("job-2", void_body(1))
    kill()
    start([])
    expect payments(usage("?from={next}")) == ["job-1: A 80"]
  })
}

// The rows of "acm" are stored just before those of "acme", and those of "acme2" just after.
test "a list takes its own next as a from, and refuses any other" with scenarios {
  (other, list) = (each("acm", "acme2"), each("usage", "corrections"))
  with_acme(() => {
    _ = add_customer(other)
    _ = add_history("acme", 60)
    _ = add_history(other, 7)
    expect payments(usage("?limit=2")) == ["r3: unpaid 60", "r2: b1 40, unpaid 20"]

    own = second_page_of("acme", list)
    var cursors: List<Text> = [other, "0", "%00", "+", "A".repeat(500), "{own}A", "{own}%3D"]
    for customer in ["acme", other] {
      cursors.append([second_page_of(customer, "usage"), second_page_of(customer, "corrections")])
    }

    for cursor in cursors + forgeries_of(own) {
      page = sales().get("/customers/acme/{list}?limit=2&from={cursor}")
      if cursor == "" {
        expect listed(page, list) == ["render r3 1", "render r2 1"]
      } else if cursor == own {
        expect listed(page, list) == ["render r2 1", "render r1 1"]
      } else {
        expect is_bad_from(page)
      }
    }
  })
}

// A caller may keep a next for good, so a new release has to read these just as they are.
test "a next that an earlier release gave still works" with scenarios {
  with_acme(() => {
    _ = add_history("acme", 60)
    for (list, next) in [
      ("usage", "WyIyMDI3LTAyLTAzVDAwOjAwOjAwLjAwMFoiLCJyZW5kZXIiLCJyMyJd.39169277"),
      ("corrections", "Mg.71794256"),
    ] {
      expect second_page_of("acme", list) == next
      page = sales().get("/customers/acme/{list}?from={next}")
      expect listed(page, list) == ["render r2 1", "render r1 1"]
    }
  })
}

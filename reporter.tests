import codec

const small_plan = Plan { node_count: 6, seed: 7, rounds: 2 }

fn sums_of(updates: [Update]) -> SparseSketch {
  var sums = SparseSketch()
  sums.apply_all(updates, small_plan)
  sums
}

test "both kinds share one sequence, and each covers the updates that it should" {
  var reporter = Reporter(small_plan, "a")
  reporter.add(0, 1)
  first = Report.from_bytes(reporter.cut_change_report())
  reporter.apply_all([:add(1, 2), :remove(0, 1)])
  second = Report.from_bytes(reporter.cut_full_report())
  third = Report.from_bytes(reporter.cut_change_report())
  reporter.remove(4, 3)
  fourth = Report.from_bytes(reporter.cut_change_report())

  expect first == Report {
    plan: small_plan,
    site: "a",
    number: 1,
    kind: :change(0),
    sums: sums_of([:add(0, 1)]),
  }

  expect second == Report { ..first, number: 2, kind: :full, sums: sums_of([:add(1, 2)]) }
  follows = second.sums.fingerprint
  expect third == Report { ..first, number: 3, kind: :change(follows), sums: sums_of([]) }
  expect fourth == Report { ..third, number: 4, sums: sums_of([:remove(3, 4)]) }
  expect reporter.last_number == 4
}

test "a report's bytes don't show the order of its updates, or those that canceled" {
  var batched = Reporter(small_plan, "a"), one_by_one = Reporter(small_plan, "a")
  batched.apply_all([:add(0, 1), :add(4, 5)])
  one_by_one.add(2, 3)
  one_by_one.add(5, 4)
  one_by_one.add(1, 0)
  one_by_one.remove(2, 3)
  expect batched.cut_change_report() == one_by_one.cut_change_report()
  expect batched.cut_full_report() == one_by_one.cut_full_report()
}

test "a loop and canceled edges leave no trace in a report, even at the largest plan's last node" {
  largest = Plan { node_count: 1 << 30, seed: 7, rounds: 2 }
  last = largest.node_count - 1
  updates: List<Update> = [
    :add(0, last),
    :add(last, last - 1),
    :add(3, 3),
    :remove(0, last),
    :remove(last, last - 1),
  ]

  var reporter = Reporter(largest, "a"), quiet = Reporter(largest, "a")
  if each(false, true) {
    reporter.apply_all(updates)
  } else {
    for update in updates { reporter.apply(update) }
  }

  expect reporter.cut_change_report() == quiet.cut_change_report()
}

test "a reporter with an empty name is refused" {
  expect Reporter(small_plan, "") fails EmptySiteName {}
  expect Reporter(small_plan, " ").site == " "
}

test "an unknown node is refused, and changes nothing" {
  node = each(-1, 6, Int.max_value())
  refusal = UnknownNode { node, node_count: 6 }
  var reporter = Reporter(small_plan, "a")
  expect reporter.add(0, node) fails refusal
  expect reporter.remove(node, node) fails refusal
  expect reporter.apply_all([:add(0, 1), :remove(2, node)]) fails refusal
  expect reporter == Reporter(small_plan, "a")
}

test "a reporter never reuses a number, even at the end of them" {
  var reporter = Reporter { ..Reporter(small_plan, "a"), last_number: Int.max_value() - 1 }
  expect Report.from_bytes(reporter.cut_change_report()).number == Int.max_value()
  reporter.add(0, 1)
  before = copy reporter
  expect reporter.cut_change_report() fails OutOfNumbers {}
  expect reporter.cut_full_report() fails OutOfNumbers {}
  expect reporter == before
}

// This pins the layout, which sites that run different versions have to share.
const full_hex = [
  "4353523185503b766bd970e79bdfd9c0454c0183ed80ffa2e9ec01060782af99f7fe640181f812a10352",
  "2ba64545e41f12d2332d8c2da5151b02000040010281f812a103522ba64545e41fed2dccd273d25a0a1f",
  "fdffffbfffffff1f1ffeffffffffffff1f1f12d2332d8c2da515416192184798",
]

const change_hex = [
  "4353523185503b766bd970e79bdfd9c120731f12d2332d8c2da5150283ed80ffa2e9ec01060782af99f7",
  "fe600041617db673e5",
]

test "the format of a report doesn't change" {
  var reporter = Reporter(Plan { ..small_plan, rounds: 1 }, "a")
  reporter.add(1, 2)
  expect codec.hex(reporter.cut_full_report()) == full_hex.join("")
  expect codec.hex(reporter.cut_change_report()) == change_hex.join("")
}

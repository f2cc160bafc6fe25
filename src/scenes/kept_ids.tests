// When a pending purchase keeps its id, and when it doesn't.
import server/scenarios { Peers, wait }
import /src/changes { Change, Removal, Row }
import /src/samples { pending, posted }
import ./support/apps { App }
import ./support/fake_bank { FakeBank }
import ./support/operator { finish, set_date, start_uncached, with_bank }

with scenarios

with Peers = FakeBank {}

test "a short name keeps its id at its own merchant, and isn't taken for a longer word" {
  (hold_name, final_name, keeps_id) = each(
    ("CVS", "CANVAS CAFE", false),
    ("DHL", "DAHLIA FLORIST", false),
    ("CANVAS", "CVS PHARMACY", false),
    ("CVS", "CVS PHARMACY", true),
    ("AMZN", "Amazon", true),
    ("WHOLE FDS MKT", "Whole Foods Market", true),
  )
  with_bank(() => {
    var app = App {}
    Peers.cards["visa"] = [pending(-2, 1000, hold_name)]
    _ = app.refresh()

    wait(1h)
    final = posted(0, 1200, final_name)
    Peers.cards["visa"] = [final]
    expected: List<Change> = if keeps_id {
      [:changed(Row { id: 1, entry: final })]
    } else {
      [:removed(Removal { id: 1 }), :added(Row { id: 2, entry: final })]
    }

    expect app.refresh() == expected
  })
}

test "a purchase doesn't take a final entry that a dropped one fits better, even a linked one" {
  with_bank(() => {
    set_date(0)
    process = start_uncached()
    var swapped = App { card: "a" }, tied = App { card: "b" }, linked = App { card: "c" }
    lunch = posted(-3, 1000, "DELI")
    expect swapped.sees(process, [pending(-3, 1000, "DELI")]) == "+1"
    expect swapped.sees(process, [pending(-2, 1200, "DELI")]) == "-1 +2"
    expect swapped.sees(process, [lunch]) == "-2 +3 1→3"
    expect swapped.sees(process, [lunch, posted(-2, 1200, "DELI")]) == "+4 2→4"

    expect tied.sees(process, [pending(-3, 450, "DELI")]) == "+1"
    expect tied.sees(process, [pending(-2, 450, "DELI")]) == "-1 +2"
    expect tied.sees(process, [posted(-1, 450, "DELI")]) == "~2"

    earlier = posted(-5, 1000, "DELI")
    expect linked.sees(process, [pending(-5, 1000, "DELI")]) == "+1"
    expect linked.sees(process, []) == "-1"
    expect linked.sees(process, [earlier, pending(-3, 1100, "DELI")]) == "+2 +3 1→2"
    expect linked.sees(process, [earlier, posted(-2, 1000, "DELI")]) == "-3 +4 3→4"
    finish(process)
  })
}

test "names that are spelled alike are one merchant's, and Hindi and Thai marks tell names apart" {
  (before, after, is_same) = each(
    ("PAYPAL", "PAYPAL", true),
    ("The Store", "The Store", true),
    ("कोमल", "कोमल दिल्ली", true),
    ("CAFÉ RÉMY", "cafe remy", true),
    ("PAYPAL", "The Store", false),
    ("", "", false),
    ("कमल", "कोमल", false),
    ("ข้าว", "ข่าว", false),
  )
  with_bank(() => {
    set_date(0)
    process = start_uncached()
    var direct = App { card: "a" }, vanished = App { card: "b" }
    (purchase, final) = (pending(-3, 500, before), posted(-3, 500, after))
    expect direct.sees(process, [purchase]) == "+1"
    expect direct.sees(process, [final]) == if is_same { "~1" } else { "-1 +2" }

    expect vanished.sees(process, [purchase]) == "+1"
    expect vanished.sees(process, []) == "-1"
    expect vanished.sees(process, [final]) == if is_same { "+2 1→2" } else { "+2" }
    finish(process)
  })
}

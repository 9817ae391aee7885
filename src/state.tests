// No command can break the store's rules, so these tests edit the table directly.
import ./bench

const not_revised = "an edit makes a new revision, which isn't approved"

// Returns the Ring as it is once a script has been entered on its day plan.
fn ring_after(script: Str) -> Junction {
  var ring = bench.ring()
  ring.enter(script)
  ring.state.junction("Ring")
}

// Returns the rule that a change breaks, if it's made while the Ring's day plan is approved.
fn broken_rule(change: fn(edit store.Table<Name, Junction>)) -> Text? {
  var before = State()
  before.junctions.put("Ring", ring_after("approve 11"))
  var after = copy before
  change(edit after.junctions)

  var tx = saved_state.fake_tx("", Moment.epoch())
  saved_state.run_rules(before, after, edit tx)
  tx.broken_rule.map(rule => "{rule.text()}")
}

test "the store takes each kind of edit" {
  edited = ring_after(
    each(
      "approve 11\ngeometry Ring\nunpath tram",
      "cycle 61",
      "discard",
      "approve 11\nplan Ring evening\napprove 15",
    )
  )
  expect broken_rule(junctions => junctions.put("Ring", edited)) is none
  expect broken_rule(junctions => junctions.put("Other", Junction())) is none
}

test "the store refuses to remove a junction, or to change two at once" {
  expect broken_rule(junctions => { _ = junctions.remove("Ring") }) == "no junction is removed"

  edited = ring_after("cycle 61")
  both = broken_rule(junctions => {
    junctions.put("Ring", edited)
    junctions.put("Other", Junction())
  })

  expect both == "a command changes only one junction"
}

test "the store refuses to replace a junction with an empty one, or with an earlier copy" {
  earlier = bench.Bench(each("create Ring", bench.ring_geometry)).state.junction("Ring")
  expect broken_rule(junctions => junctions.put("Ring", earlier)) == not_revised
}

test "the store refuses an approval that comes with an edit, or with a new junction" {
  approved = ring_after(
    each("cycle 61\napprove 16", "geometry Ring\nuncross main side\nplan Ring day\napprove 16")
  )
  name: Name = each("Ring", "Copy")
  expect broken_rule(junctions => junctions.put(name, approved)) == not_revised
}

test "the store refuses another geometry or plan under the same revision" {
  (entered, mistyped) = each(("side 12", "side 21"), ("cycle 60", "cycle 90"))
  script = bench.readme_example.replace(entered, mistyped)
  lookalike = bench.Bench(script).state.junction("Ring")
  expect broken_rule(junctions => junctions.put("Ring", lookalike)) == not_revised
}

test "there's room for 10,000 junctions, and they can still be edited then" {
  var full = bench.Bench("")
  for i in 0..10_000 { full.enter("create j{i}") }
  expect full.send("create extra") == "too-many: the limit is 10000 junctions"
  full.enter("geometry j0\npath main vehicle 36 50 6")
}

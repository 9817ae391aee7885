// What's saved when the power or the disk fails, or when engineers edit at once.
import tasks
import server/scenarios { power_loss, set_disk_fault, start }
import ../main { enter, send, with_server }

with scenarios

test "a confirmed junction survives a power failure" {
  with_server(() => {
    enter("before", "create Ring\ncreate Gürtel")
    power_loss()
    start([])
    expect send("after", "junctions") == "  Gürtel\n  Ring\nOK"
  })
}

test "a change that can't be stored is reported, and isn't visible" {
  with_server(() => {
    set_disk_fault(:full)
    expect send("ann", "create Ring") == "ERR not-saved: the change couldn't be stored"
    enter("ann", "resume")
    expect send("ann", "junctions") == "OK"
  })
}

test "when two engineers create the same junction at once, only one succeeds" {
  with_server(() => {
    replies = simulate(only: [], () => tasks.map(["ann", "bo"], who => send(who, "create Ring")))
    expect replies.sorted() == ["ERR exists: there is already a junction Ring", "OK"]
  })
}

test "when engineers edit one geometry at once, every edit is kept" {
  with_server(() => {
    enter("ann", "create Ring\ngeometry Ring")
    enter("bo", "geometry Ring")
    simulate(only: [], () => {
      _ = tasks.map(["ann", "bo"], who => enter(who, "path {who} tram 25 30 35"))
    })

    expect send("ann", "show").lines().sorted()
      == ["  path ann tram 25 30 35", "  path bo tram 25 30 35", "OK"]
  })
}

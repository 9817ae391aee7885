import ./bench
import ./lights { Light }

fn day_times() -> (List<Row>, Clearances) {
  site = bench.ring().state.junction("Ring")
  (chart.of_cycle(site.geometry, site.plan("day")).rows, clearance.derive(site.geometry))
}

test "every light of every signal counts" {
  (rows, clearances) = day_times()
  approved = of_times(rows, clearances)
  for index, row in rows {
    for second, shown in row.lights {
      for light in Light.all {
        var changed = copy rows
        changed[index].lights[second] = light
        expect (of_times(changed, clearances) == approved) == (light == shown)
      }
    }
  }
}

type Slip = longer | shorter | gone | swapped

test "every clearance time counts, and so does its direction" {
  (rows, clearances) = day_times()
  slip = each(Slip.all)
  for (ending, starting), seconds in clearances {
    var changed = copy clearances
    match slip {
      :longer => changed[(ending, starting)] = seconds + 1
      :shorter => changed[(ending, starting)] = seconds - 1
      :gone => _ = changed.swap_remove((ending, starting))
      :swapped => changed[(ending, starting)] = replace(edit changed[(starting, ending)], seconds)
    }

    expect (of_times(rows, changed) == of_times(rows, clearances)) == (changed == clearances)
  }
}

test "it counts whose lights they are, but not in what order they're listed" {
  (rows, clearances) = day_times()
  approved = of_times(rows, clearances)
  backwards = Map.of_pairs(clearances.map((pair, seconds) => (pair, seconds)).reversed())
  expect of_times(rows.reversed(), backwards) == approved

  swapped = [Row { ..rows[0], lights: rows[1].lights }, Row { ..rows[1], lights: rows[0].lights }]
  expect of_times(swapped + rows[2..], clearances) != approved
}

test "a plan's stretched greens count" {
  var ring = bench.ring()
  site = ring.state.junction("Ring")
  unstretched = site.plan("day")
  ring.enter("stretch walk")
  stretched = ring.state.junction("Ring").plan("day")
  expect of_plan(site.geometry, stretched) != of_plan(site.geometry, unstretched)
}

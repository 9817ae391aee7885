// One long session on README.md's example, in which revisions, modes and a halt carry over from
// each step to the next.
import server/scenarios
import ../bench { y_geometry, y_plan }
import ../main { approve_readme_example, enter, expect_codes, printed_rows, send, with_server }
import ../output { greens_in }

with scenarios

// The test below takes these steps in order, and each goes on from where the last one stopped.
fn round_a_suggestion_up() {
  expect printed_rows("ann", "suggest 100") == ["cycle 60"]

  enter("ann", "cycle 61")
  expect printed_rows("ann", "signals")[2..] == [
    "main 900 31 99% 0-31",
    "side 300 10 102% 41-51",
    "tram 12 31 - 0-31",
    "walk 0 10 - 41-51",
    "overloaded: side",
  ]

  enter("ann", "cycle 62")
  expect printed_rows("ann", "signals")[2..]
    == ["main 900 31 100% 0-31", "side 300 11 94% 41-52", "tram 12 31 - 0-31", "walk 0 11 - 41-52"]

  enter("ann", "cycle 60")
  expect printed_rows("ann", "plans") == [
    "plan day: cycle 60 s, revision 18, not approved",
    "plan evening: cycle 50 s, revision 15, approved",
  ]
}

fn reorder_a_stretch_list() {
  enter("ann", "stretch main side\napprove 19\nstretch main side")
  expect printed_rows("ann", "plans")[0] == "plan day: cycle 60 s, revision 19, approved"

  enter("ann", "stretch side main")
  expect printed_rows("ann", "plans")[0] == "plan day: cycle 60 s, revision 20, not approved"
  expect printed_rows("ann", "show").last() == "stretch side main"
  enter("ann", "approve 20")
}

fn remove_the_tram_and_paste_it_back() {
  enter("ann", "geometry Ring")
  removed = printed_rows("ann", "unpath tram")
  expect removed.size == 3
  enter("ann", "plan Ring day")
  expect send("ann", "timing") == "ERR missing: there is no movement tram"

  enter("ann", "geometry Ring\n{removed.join("\n")}\nplan Ring day")
  expect printed_rows("ann", "plans") == [
    "plan day: cycle 60 s, revision 24, not approved",
    "plan evening: cycle 50 s, revision 24, not approved",
  ]
  expect printed_rows("ann", "timing")[2..] == ["A 900 0 30 10", "B 300 40 10 10"]
  expect printed_rows("ann", "signals")[2..].map(row => copy row.cut(' ').0)
    == ["main", "side", "walk", "tram"]
}

fn create_a_junction_whose_name_differs_in_case() {
  enter("ann", "create ring")
  expect printed_rows("ann", "junctions") == ["Ring", "ring"]

  enter("ann", "geometry ring")
  for query in ["show", "plans"] { expect send("ann", query) == "OK" }
  expect send("ann", "clearances") == "  ends \\ starts\nOK"
}

fn mistype_while_halted() {
  expect_codes("ann", [
    ("unpath bus", "ERR missing"),
    ("quit now", "ERR usage"),
    ("help me", "ERR usage"),
    ("resume now", "ERR usage"),
    ("junctions", "ERR halted"),
    ("resume", "OK"),
  ])
}

fn send_the_longest_line() {
  expect printed_rows("ann", "junctions #".pad_end(8_192, 'x')) == ["Ring", "ring"]
}

fn change_between_plain_and_padded_changeovers() {
  enter("ann", "{y_geometry}\n{y_plan("p", 54)}\n{y_plan("q", 53)}")

  to_padded = printed_rows("ann", "transition p q")
  expect to_padded[2].ends_with("q starts at second 54")
  expect ["a", "b", "c"].map(signal => greens_in(to_padded, signal))
    == ["0-10 54-62", "15-35 67-78", "40-50 95-103"]

  to_plain = printed_rows("ann", "transition q p")
  expect to_plain[2].ends_with("p starts at second 53")
  expect ["a", "b", "c"].map(signal => greens_in(to_plain, signal))
    == ["0-8 53-63", "13-24 68-88", "41-49 93-103"]

  enter("ann", "stretch b")
  expect printed_rows("ann", "signals")[3] == "b 600 23 77% 13-36"
  enter("ann", "plan Y p\nstretch b")
  expect printed_rows("ann", "signals")[3] == "b 600 20 90% 15-35"
}

test "an engineer works on three junctions in turn, all on one connection" {
  with_server(() => {
    approve_readme_example()
    round_a_suggestion_up()
    reorder_a_stretch_list()
    remove_the_tram_and_paste_it_back()
    create_a_junction_whose_name_differs_in_case()
    mistype_while_halted()
    send_the_longest_line()
    change_between_plain_and_padded_changeovers()
  })
}

// The example in README.md, which has to run as it's shown there.
import server/scenarios
import ../bench { Bench, readme_example }
import ../main { enter, printed_rows, send, with_server }

with scenarios

const readme: Str = embed "../../README.md"

// Returns the text of each fenced block that has this label.
fn blocks(label: Str) -> List<Text> {
  readme.split_text("```")
    .filter_map(block => block.strip_prefix("{label}\n")?.trim_end())
    .map(block => copy block)
}

test "README.md's example prints what it shows, and is the Ring that the other tests use" {
  (scripts, replies) = (blocks("script"), blocks("reply"))
  expect scripts.size == replies.size == 4
  with_server(() => {
    for i, script in scripts {
      (setup, query) = script.cut_last('\n')
      enter("ann", setup)
      expect send("ann", query else panic("a script has several lines")) == replies[i]
    }

    var sample = Bench(readme_example)
    for mode in ["geometry Ring", "plan Ring day", "plan Ring evening"] {
      enter("ann", mode)
      sample.enter(mode)
      expect printed_rows("ann", "show") == sample.rows("show")
    }
  })
}

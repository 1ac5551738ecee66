// A folder that is moved, removed or replaced during a run.
import io
import server/scenarios { main_host, remove_file, run_command, write_file }
import ./helpers {
  cheapest, continue_with, continue_with_pause, files_in, link, operation_limit, printed, refusal,
  with_tool,
}

// The ways for "cards" to stop leading to a run's folder, and where the folder "theirs" then is.
table Upheaval | own: Str | other: Str {
  removed      | "cards"  | "theirs"
  moved        | "cards"  | "theirs"
  remade       | "cards"  | "cards"
  swapped      | "cards"  | "cards"
  relinked     | "mine"   | "theirs"
}

fn Upheaval.happen(self) {
  main_host().run_function(() => {
    match self {
      :removed | :remade => io.remove_tree("cards")
      :moved | :swapped => io.rename("cards", "mine")
      :relinked => io.remove("cards")
    }

    if self is :remade | :swapped { io.rename("theirs", "cards") }
  })

  if self is :relinked { link("theirs", "cards") }
}

test "whenever its folder is taken away, a run stops and changes no other" with scenarios {
  set_time_limit(120s)
  upheaval = each(Upheaval.all)
  operation = each(1..=operation_limit)
  with_tool(() => {
    // The run has a leftover to remove, a portrait to redraw and a flake to give.
    _ = run_command("-o {upheaval.own} {cheapest}", input: "Ann")
    remove_file("{upheaval.own}/001-ann.ppm")
    if upheaval is :relinked { link("mine", "cards") }
    _ = run_command("-o theirs {cheapest}", input: "Cy")
    for name in [upheaval.own, "theirs"] { write_file("{name}/.snowflake-draft-7~", "P6") }
    (own, theirs) = (files_in(upheaval.own), files_in("theirs"))

    (result, paused) = continue_with_pause("Ann\nBo", cheapest, operation, () => {
      so_far = files_in(upheaval.own)
      upheaval.happen()
      so_far
    })

    so_far = paused else return
    if so_far == own and result.exit_code != 3 {
      // It hadn't yet opened its folder, so it goes by whatever has the name now.
      match upheaval {
        :removed | :moved => expect result == printed(["001-ann.ppm", "002-bo.ppm"])
          or result == refusal("\"cards/\": no such file or folder")
        else => {
          expect result == printed(["002-ann.ppm", "003-bo.ppm"])
          expect continue_with("Cy") == printed(["001-cy.ppm, kept"])
        }
      }

      return
    }

    expect files_in(upheaval.other) == theirs
    if result.exit_code == 0 {
      // Its work was already done.
      expect so_far.has("002-bo.ppm") and result == printed(["001-ann.ppm, redrawn", "002-bo.ppm"])
    } else {
      expect result.exit_code == 3 and result.stderr.contains("removed or replaced")
    }
  })
}

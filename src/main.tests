// This follows one folder from start to finish. The other tests of the whole command are in
// command/, with a file for each subject.
import server/scenarios { read_file, run_command, write_file }
import ./command/helpers { continue_with, expect_refusal, printed, record_file, refusal, with_tool }

test "a folder of odd names is continued through one mishap after another" with scenarios {
  set_time_limit(120s)
  with_tool(() => {
    // A leftover doesn't fill the folder, and the last --seed counts.
    write_file("list.txt", "  Mr. & Mrs. O'Day \r雪子\n\n\u{200b}\n../../etc\u{2028}???")
    write_file("cards/.snowflake-draft-7~", "P6")
    options = "--fall dry,wet:3 --seed 7 --radius 120 --pixels 60"
    expect run_command("list.txt -o cards --seed 3 {options}")
      == printed(["001-mr-mrs-o-day.ppm", "002-雪子.ppm, on try 2", "003-etc.ppm", "004.ppm"])
    expect run_command("list.txt -o cards {options}")
      == refusal("\"cards\": the folder isn't empty")

    // A file of mine stops the run at Ann, but Bo has a number by then.
    write_file("cards/002-雪子.ppm", "retouched")
    write_file("cards/005-ann.ppm", "mine")
    blocked = continue_with("雪子\nAnn\nBo\n")
    expect blocked.exit_code == 3 and blocked.stdout == "002-雪子.ppm, kept\n"
    expect blocked.stderr.contains("005-ann.ppm")
    expect continue_with("Cy\nBo\n") == printed(["007-cy.ppm", "006-bo.ppm"])

    // An empty portrait is reported, and its card can be redone.
    write_file("cards/004.ppm", "")
    short = continue_with("???\nDee\nBo\n", "--min-difference 100 --tries 2")
    expect short.exit_code == 1 and short.stdout == "006-bo.ppm, kept\n"
    expect short.stderr.contains("004.ppm") and short.stderr.contains("--tries")
    expect continue_with("???\n", "--redo=4") == printed(["004.2.ppm, on try 2"])

    write_file(record_file, "not a record")
    expect_refusal("Bo\n", "", "\"cards\": the folder's record is damaged")

    expect read_file("cards/002-雪子.ppm") == "retouched"
    expect read_file("cards/005-ann.ppm") == "mine" and read_file("cards/004.ppm") == ""
  })
}

// The book survives a failure at any point, two commands at once, and links.
import file_details
import io
import server/scenarios { CommandResult, check_all_or_nothing, check_concurrent, run_command }
import /src/main {
  expect_refusal, in_empty_folder, output_of, with_book, with_jig_started, with_two_ready_fixes,
}

table Edit    | command: Str {
  station     | "station pack"
  defect      | "defect chip"
  tally       | "tally 2020-W02 weld 900 burr=3"
  rival_tally | "tally 2020-W02 weld 800"
  erase       | "erase 2020-W01 weld"
  enter       | "enter week2.csv"
  start       | "start 2020-W03 weld burr jig --units 10"
}

test "two commands at once act as if one ran after the other" (first: Edit, second: Edit)
    with scenarios {
  with_book(() => check_concurrent(first.command, second.command))
}

test "whatever fails, the book is the old one or the new one" with scenarios {
  with_book(() => check_all_or_nothing(each(Edit.tally, Edit.enter).command))
}

// The book is 2020/circle.json, and circle.json is a symbolic link to it.
fn with_linked_book(scene: fn()) {
  with_book(() => {
    io.make_folders("2020")
    io.rename("circle.json", "2020/circle.json")
    file_details.make_symlink("2020/circle.json", "circle.json")
    scene()
  })
}

test "whatever fails, a linked book is the old one or the new one" with scenarios {
  with_linked_book(() => check_all_or_nothing(Edit.tally.command))
}

test "a link to nothing is no book" with scenarios {
  with_linked_book(() => {
    io.remove("2020/circle.json")
    expect_refusal("defect chip", "there's no circle.json in this folder. Begin one with init")
  })
}

test "a book with a hard link can be read, but not changed" with scenarios {
  with_book(() => {
    file_details.make_hard_link("circle.json", "other.json")
    expect run_command(each(Edit.all).command) == CommandResult {
      exit_code: 3,
      stderr: "fixhold: circle.json has a hard link, so it can't be changed. Use a symbolic link\n",
    }

    expect output_of("sheet") == "week,station,units,burr,dent\n2020-W01,weld,1000,40,0\n"
  })
}

test "whatever fails, a new book is whole or absent" with scenarios {
  in_empty_folder(() => check_all_or_nothing("init weld -d burr"))
}

test "of two books begun at once, one is kept whole" with scenarios {
  in_empty_folder(() => check_concurrent("init weld", "init press"))
}

test "a measure isn't canceled just as its first result comes in" with scenarios {
  with_jig_started(() => { check_concurrent("cancel jig", "tally 2020-W03 weld 1000") })
}

test "a fix isn't adopted just as its evidence changes" with scenarios {
  with_two_ready_fixes(() => {
    check_concurrent(
      "adopt jig",
      each(
        "tally 2020-W04 weld 1000 burr=40",
        "erase 2020-W03 weld",
        "start 2020-W03 weld burr oil --units 9",
      ),
    )
  })
}

test "whatever fails, fixes that overlap are both adopted or neither is" with scenarios {
  with_two_ready_fixes(() => check_all_or_nothing("adopt jig"))
}

test "a preview doesn't undo or half see a tally that's entered just then" with scenarios {
  with_book(() => {
    check_concurrent("start 2020-W03 weld burr jig --units 10 --preview", "enter week2.csv")
  })
}

test "a stop doesn't end an overlap just as the other's first result comes in" with scenarios {
  with_two_ready_fixes(() => {
    output_of("start 2020-W03 weld burr oil --units 10")
    check_concurrent("stop 2020-W02 jig", "tally 2020-W04 weld 1000")
  })
}

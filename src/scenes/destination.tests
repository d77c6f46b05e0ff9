// Where a restore may go.
import io
import server/scenarios { CommandResult, main_host, run_command }
import ./office { back_up, deny_access, files_in, inside_refusal, make_link, refusal, with_office }

// Ways to name a folder. The working folder is /here.
table Spelling | path: Str           | is_in_office: Bool {
  plain        | "office"            | true
  absolute     | "/here/office"      | true
  below        | "./office/work"     | true
  roundabout   | "office2/../office" | true
  linked       | "door"              | true
  above_link   | "hatch/.."          | true
  beside       | "."                 | false
  alike        | "office2"           | false
  back_out     | "office/.."         | false
  linked_out   | "office/exit"       | false
}

test "a restore only makes a new folder" with scenarios {
  with_office(() => {
    _ = back_up()
    expect run_command("restore store --to office")
      == refusal(`"office" already exists; a restore needs a new folder`)
    expect run_command("restore store --to store/new")
      == refusal("a restore can't go inside the store")
  })
}

test "a restore can't go inside the folder that's backed up" with scenarios {
  with_office(() => {
    _ = back_up()
    before = files_in("office")
    expect run_command("restore store --to office/sub") == refusal(inside_refusal)
    expect files_in("office") == before
  })
}

test "the newest readable backup says where the folder is, whichever is restored" with scenarios {
  with_office(() => {
    _ = back_up()
    for path, bytes in files_in("office") { scenarios.write_file("moved/{path}", bytes) }
    _ = run_command("backup store moved")
    _ = run_command("accept store .")
    is_damaged = each(false, true)
    if is_damaged { scenarios.write_file("store/manifests/000002", "junk") }

    (refused, allowed) = if is_damaged { ("office", "moved") } else { ("moved", "office") }
    expect run_command("restore store --as-of 1 --to {refused}/new") == refusal(inside_refusal)
    expect run_command("restore store --as-of 1 --to {allowed}/new").exit_code == 0
  })
}

test "a folder that's gone can be restored to its own path, but not below it" with scenarios {
  with_office(() => {
    _ = back_up()
    main_host().run_function(() => {
      io.remove_tree("office") catch e { panic("couldn't remove: {e}") }
    })

    below = each("office/sub", "./office/a/b", "../here/office/sub", "/here/office/sub")
    expect run_command("restore store --to {below}") == refusal(inside_refusal)
    expect run_command("restore store --to other/office/sub").stderr.contains("no such file")
    expect run_command("restore store --to office").exit_code == 0
    expect back_up() == CommandResult { stdout: "backup 2: 2 files\n" }
  })
}

test "a folder that can't be read doesn't stop a restore elsewhere" with scenarios {
  with_office(() => {
    _ = back_up()
    deny_access([""])
    expect run_command("restore store --to new").exit_code == 0
    expect files_in("new") == files_in("office")
  })
}

test "however the two are named, a restore is refused just if it would be in the office"
    with scenarios {
  set_time_limit(120s)
  with_office(() => {
    scenarios.write_file("office2/other.txt", "other")
    make_link("office", "door")
    make_link("office/work", "hatch")
    make_link("../office2", "office/exit")
    folder = each("office", "/here/office/", "door", "hatch/..")
    expect run_command("backup store {folder}").exit_code == 0

    before = files_in("office")
    parent = each(Spelling.all)
    restored = run_command("restore store --to {parent.path}/{each("new", "new/")}")
    expect if parent.is_in_office {
      restored == refusal(inside_refusal)
    } else {
      restored.exit_code == 0
    }

    expect files_in("office") == before
  })
}

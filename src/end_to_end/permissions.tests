import file_details
import io
import server/scenarios { CommandResult, main_host, run_command, write_file }
import ../main { all_names, bytes_of, most_file_operations, refusal, run_interrupted, with_tool }
import ./old_files { version1 }

const private = 0o600
const staff = 50

data Access { mode: Int, group: Int }

fn access_to(name: Str) -> Access? {
  found = try main_host().run_function(() => file_details.metadata("./{name}", true))
  Access { mode: found.mode, group: found.group }
}

// Runs the scene with each command that makes "new" from "in", which has this mode and is staff's.
fn with_each_command(mode: Int, scene: fn(Str)) {
  with_command(each(replacing_commands + ["salvage in new"]), mode, scene)
}

const replacing_commands: List<Text> = ["compress in new --states 65280", "decompress in new"]

fn with_command(command: Str, mode: Int, scene: fn(Str)) {
  with_tool(() => {
    write_file("in", version1)
    main_host().run_function(() => {
      file_details.chown("in", none, staff)
      file_details.chmod("in", mode)
    })

    scene(command)
  })
}

test "at every moment, all that a run has made is private, or complete with its input's permissions"
    with scenarios {
  copied = Access { mode: each(0o600, 0o640, 0o604), group: staff }
  with_each_command(copied.mode, command => {
    _ = run_command(command.replace("new", "twin"))
    had = all_names()
    (outcome, _) = run_interrupted(command, () => {
      for name in all_names() {
        if had.has(name) or access_to(name)?.mode == private { continue }
        expect (name, access_to(name)) == ("new", copied)
        expect bytes_of(name) == bytes_of("twin")
      }
    })

    expect outcome == CommandResult {}
    expect access_to("new") == copied
  })
}

test "whichever call of the disk fails, a new output is private or has its input's permissions"
    with scenarios {
  with_each_command(0o640, command => {
    calls = each(0..=most_file_operations)
    main_host().edit_disk(disk => { disk.failing_calls = [calls] })
    outcome = run_command(command)
    unused = main_host().edit_disk(disk => replace(edit disk.failing_calls, []))
    if calls == most_file_operations { expect unused.size == 1 }  // So none was left out.

    if access_to("new") is some(access) {
      expect access.mode == private or access == Access { mode: 0o640, group: staff }
    } else {
      expect outcome.exit_code == 2
    }
  })
}

test "a run never opens up a private file that's saved under its output's name" with scenarios {
  with_command(each(replacing_commands), 0o644, command => {
    (outcome, _) = run_interrupted(
      command,
      () => main_host().run_function(() => io.save_private("new", "secret")),
    )
    expect outcome == CommandResult {}
    if bytes_of("new") == "secret".bytes { expect access_to("new")?.mode == private }
  })
}

test "if the group can't be kept, an output is private where that would let someone in"
    with scenarios {
  (mode, expected) = each((0o644, 0o644), (0o755, 0o755), (0o640, private), (0o604, private))
  with_each_command(mode, command => {
    main_host().run_function(() => file_details.chown("in", 1000, none))
    main_host().edit_disk(disk => { (disk.user, disk.group) = (1000, 1000) })
    expect run_command(command) == CommandResult {}
    expect access_to("new") == Access { mode: expected, group: 1000 }
  })
}

test "an existing output keeps its permissions" with scenarios {
  with_command(each(replacing_commands), each(private, 0o755), command => {
    write_file("new", "old")
    had = access_to("new")
    expect run_command(command) == CommandResult {}
    expect access_to("new") == had
  })
}

type Meddling = leave_alone | chmod | chgrp | remove | put_file | put_link

// Does something to "new". Returns the access that a run should then give it, unless it's new.
fn meddle(meddling: Meddling) -> Access? {
  main_host().run_function(() => {
    if meddling is :remove | :put_file | :put_link { io.remove("new") }
    match meddling {
      :leave_alone | :remove => {}
      :chmod => file_details.chmod("new", 0o700)
      :chgrp => file_details.chown("new", none, 77)
      :put_file => io.save("new", "another")
      :put_link => file_details.make_symlink("kept", "new")
    }
  })

  if meddling is :put_link { none } else { access_to("new") }
}

test "whatever becomes of OUTPUT during a run, what's unfinished is private, and the end decides"
    with scenarios {
  (is_there, meddling) = each(Meddling.all.map(meddling => (true, meddling)) + [(false, :put_file)])
  with_command(each(replacing_commands), 0o640, command => {
    _ = run_command(command.replace("new", "twin"))
    if is_there { write_file("new", "old") }
    had = all_names()
    (outcome, expected) = run_interrupted(command, () => {
      draft = try all_names().first_where(name => name != "new" and not had.has(name))
      if bytes_of(draft) == bytes_of("twin") { return none }  // This is the last instant.
      expect access_to(draft)?.mode == private
      some(meddle(meddling) else Access { mode: 0o640, group: staff })
    })

    expect outcome == CommandResult {} and bytes_of("new") == bytes_of("twin")
    if expected is some(some(access)) { expect access_to("new") == access }
  })
}

test "the copy of a read-only input isn't replaced" with scenarios {
  with_command(each(replacing_commands), 0o444, command => {
    expect run_command(command) == CommandResult {}
    expect run_command(command) == refusal(2, "\"new\": access is denied")
  })
}

test "a run succeeds on a disk that has no permissions" with scenarios {
  with_each_command(0o644, command => {
    main_host().edit_disk(disk => { disk.fixed_mode = 0o700 })
    expect run_command(command) == CommandResult {}
  })
}

test "an output gets its permissions in a folder that can't be listed" with scenarios {
  with_each_command(0o640, command => {
    main_host().run_function(() => file_details.make_folder("drop", 0o300))
    expect run_command(command.replace("new", "drop/new")) == CommandResult {}
    main_host().run_function(() => io.rename("drop/new", "new"))
    expect access_to("new") == Access { mode: 0o640, group: staff }
  })
}

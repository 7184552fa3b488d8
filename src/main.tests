// These tests run the real main on a simulated machine. So do those in end_to_end/, which have a
// file for each subject, and share the helpers here.
import file_details
import server/scenarios {
  CommandResult, check_all_or_nothing, check_concurrent, main_host, read_file, read_file_bytes,
  run_command, write_file,
}
import sim
import system { FakeDisk }
import ./end_to_end/old_files { version1 }
import ./helpers { segments_of }

const verse = "the cat sat on the mat, and the rat sat on the cat\n".repeat(4)

pub fn with_tool(scene: fn()) {
  scenarios.run(main, autostart: false, files: [("in", verse), ("kept", "precious")], scene)
}

pub fn bytes_of(name: Str) -> List<u8> { read_file_bytes(name) else panic("{name} is missing") }

pub fn refusal(exit_code: Int, message: Str) -> CommandResult {
  CommandResult { exit_code, stderr: "dmc: {message}\n" }
}

pub fn all_names() -> List<Text> { main_host().run_function(() => io.list_names(".")) }

pub const counting = "one two three four five six seven\n"

// Runs the scene with the segments of `counting` in "a.dmc".
pub fn with_segments(scene: fn()) {
  with_tool(() => {
    write_file("a", counting)
    expect run_command("compress a a.dmc --window 4 --segment 6") == CommandResult {}
    scene()
  })
}

const most_file_operations = 50

// Runs a command, and calls `act` just before one of its file operations. The test is run for each.
pub fn run_interrupted(command: Str, act: concurrent fn()) -> CommandResult {
  operation = each(1..=most_file_operations)
  (outcome, acted) =
    sim.pause_at_file_operation(operation, 1m, () => run_command(command), _ => act())
  if operation == most_file_operations { expect acted is none }  // So none was left out.
  outcome
}

test "a file comes back, through files or standard streams" with scenarios {
  with_tool(() => {
    expect run_command("compress in packed --states 70000") == CommandResult {}
    expect bytes_of("packed").size < verse.size
    expect run_command("decompress packed back") == CommandResult {}
    expect read_file("back") == verse

    expect run_command("compress - piped --states 70000", input: verse) == CommandResult {}
    expect bytes_of("piped") == bytes_of("packed")
    expect run_command("decompress - -", input: bytes_of("piped"))
      == CommandResult { stdout: verse }
  })
}

test "a file that ends with a whole window comes back, and is reported" with scenarios {
  with_tool(() => {
    write_file("a", "abcdefgh")
    expect run_command("compress a a.dmc --window 4") == CommandResult {}
    expect run_command("decompress a.dmc -") == CommandResult { stdout: "abcdefgh" }
    expect run_command("decompress a.dmc b") == CommandResult {}
    lines = [
      "    up to byte      states growth           bits/byte cost",
      "             4      65,280 ................     8.000 ################",
      "             8      65,280 ................     8.000 ################",
      "8 bytes in, 51 bytes out (51.000 bits/byte), 0 clones, 0 resets",
    ]
    expect run_command("report b --window 4") == CommandResult { stdout: lines.join("\n") + "\n" }
  })
}

test "a piped input comes back, and so does an empty one that replaces it" with scenarios {
  with_tool(() => {
    write_file("empty", "")
    expect run_command("compress - s.dmc", input: "secret\n") == CommandResult {}
    expect run_command("decompress s.dmc -") == CommandResult { stdout: "secret\n" }
    expect run_command("compress empty s.dmc") == CommandResult {}
    expect run_command("decompress s.dmc -") == CommandResult {}
  })
}

test "segments are rounded up to whole windows, and come back with no option" with scenarios {
  (size, count) = each((1, 9), (4, 9), (5, 5), (6, 5), (8, 5), (33, 1), (Int.max_value(), 1))
  options = "--window 4 --segment {size}"
  with_tool(() => {
    write_file("a", counting)
    expect run_command("compress a a.dmc {options}") == CommandResult {}
    expect segments_of(bytes_of("a.dmc")).size == count
    expect run_command("decompress a.dmc -") == CommandResult { stdout: counting }
    expect run_command("decompress a.dmc b") == CommandResult {} and read_file("b") == counting

    expect run_command("compress - piped {options}", input: counting) == CommandResult {}
    expect bytes_of("piped") == bytes_of("a.dmc")
    totals = run_command("report a {options}").stdout
    expect totals.contains(" {bytes_of("a.dmc").size} bytes out")
    expect totals.ends_with(", {count.with_noun("segment", "segments")}\n")
  })
}

test "a segment of no bytes is refused by name" with scenarios {
  with_tool(() => {
    outcome = run_command("compress in b.dmc --segment 0")
    expect outcome.exit_code == 2 and outcome.stdout == "" and outcome.stderr.contains("segment")
  })
}

test "the options go in the header" with scenarios {
  with_tool(() => {
    expect run_command("compress in packed --states 65536 --route 3 --others 5 --window 7")
      == CommandResult {}
    expect bytes_of("packed")[4..12] == [0, 0, 1, 0, 3, 5, 7, 0]
  })
}

test "options out of range are refused" with scenarios {
  option = each(
    "--states 65279",
    "--states 268435457",
    "--route 0",
    "--others 33",
    "--window 0",
    "--window 65536",
    "--segment 0",
    "--segment -1",
  )
  with_tool(() => {
    expect run_command("compress in packed {option}").exit_code == 2
    expect read_file_bytes("packed") is none
  })
}

test "a run that fails leaves the output as it was" with scenarios {
  with_tool(() => {
    _ = run_command("compress in packed --states 70000 --window 50")
    packed = bytes_of("packed")
    write_file("short", packed[..packed.size - 1])
    expect run_command("decompress short kept") == refusal(1, "the file is cut short")
    expect run_command("decompress in kept") == refusal(1, "not a dmc file")
    expect run_command("compress x kept") == refusal(2, "\"x\": no such file or folder")
    expect run_command("compress kept ./kept")
      == refusal(2, "the output is the same file as the input")
    expect run_command("compress kept kept/")
      == refusal(2, "\"kept/\": the path or the operation is invalid")
    expect read_file("kept") == "precious"
  })
}

test "whatever fails, the output is the old one or the new one" with scenarios {
  command = each(
    "compress in kept --states 65280",
    "decompress packed kept",
    "decompress packed kept --from 60 --length 9",
    "salvage packed new",
  )
  with_tool(() => {
    _ = run_command("compress in packed --states 65280")
    check_all_or_nothing(command)
  })
}

test "two runs with one output act as if one ran after the other" with scenarios {
  with_tool(() => {
    check_concurrent("compress in kept --states 65280", "compress in kept --states 65281")
  })
}

test "a report has rows by the file's size, by --every, or for each window of a pipe"
    with scenarios {
  with_tool(() => {
    options = "--states 70000 --window 2"
    expect run_command("report in {options}").stdout.lines().size == 2 + 26
    expect run_command("report in {options} --every 102").stdout.lines().size == 2 + 2
    expect run_command("report - {options}", input: verse).stdout.lines().size == 2 + 102
    expect run_command("report in --every 0").exit_code == 2
    expect run_command("report x") == refusal(2, "\"x\": no such file or folder")
  })
}

test "an input that shrinks isn't taken to have ended, and one that grows ends where it did"
    with Fs, Disk, FileInfo, FileControl = FakeDisk.new() {
  io.save("in", "abcdef")
  (opened, _) = Input.open("in")
  input = opened.at_random() else panic("it's a regular file")
  file = io.open_to_write("in")
  file.write_at(6, "gh")
  expect input.read(4, 4) == "ef".bytes and input.read(6, 4) == []

  file.resize(each(0..6))
  expect input.read(4, 4) fails io.Error { reason: :busy, .. }
}

const private = 0o600
const staff = 50

data Access { mode: Int, group: Int }

fn access_to(name: Str) -> Access? {
  found = try main_host().run_function(() => file_details.metadata("./{name}", true))
  Access { mode: found.mode, group: found.group }
}

// Runs the scene with each command that makes "new" from "in", which has this mode and is staff's.
fn with_each_command(mode: Int, scene: fn(Str)) {
  with_command(each(replacing_commands + ["salvage in new"]), mode, scene)
}

const replacing_commands: List<Text> = ["compress in new --states 65280", "decompress in new"]

fn with_command(command: Str, mode: Int, scene: fn(Str)) {
  with_tool(() => {
    write_file("in", version1)
    main_host().run_function(() => {
      file_details.chown("in", none, staff)
      file_details.chmod("in", mode)
    })

    scene(command)
  })
}

test "at every moment, all that a run has made is private, or complete with its input's permissions"
    with scenarios {
  copied = Access { mode: each(0o600, 0o640, 0o604), group: staff }
  with_each_command(copied.mode, command => {
    _ = run_command(command.replace("new", "twin"))
    had = all_names()
    outcome = run_interrupted(command, () => {
      for name in all_names() {
        if had.has(name) or access_to(name)?.mode == private { continue }
        expect (name, access_to(name)) == ("new", copied)
        expect bytes_of(name) == bytes_of("twin")
      }
    })

    expect outcome == CommandResult {}
    expect access_to("new") == copied
  })
}

test "whichever call of the disk fails, a new output is private or has its input's permissions"
    with scenarios {
  with_each_command(0o640, command => {
    calls = each(0..=most_file_operations)
    main_host().edit_disk(disk => { disk.failing_calls = [calls] })
    outcome = run_command(command)
    unused = main_host().edit_disk(disk => replace(edit disk.failing_calls, []))
    if calls == most_file_operations { expect unused.size == 1 }  // So none was left out.

    if access_to("new") is some(access) {
      expect access.mode == private or access == Access { mode: 0o640, group: staff }
    } else {
      expect outcome.exit_code == 2
    }
  })
}

test "a run never opens up a private file that's saved under its output's name" with scenarios {
  with_command(each(replacing_commands), 0o644, command => {
    outcome = run_interrupted(
      command,
      () => main_host().run_function(() => io.save_private("new", "secret")),
    )
    expect outcome == CommandResult {}
    if bytes_of("new") == "secret".bytes { expect access_to("new")?.mode == private }
  })
}

test "if the group can't be kept, an output is private where that would let someone in"
    with scenarios {
  (mode, expected) = each((0o644, 0o644), (0o755, 0o755), (0o640, private), (0o604, private))
  with_each_command(mode, command => {
    main_host().run_function(() => file_details.chown("in", 1000, none))
    main_host().edit_disk(disk => { (disk.user, disk.group) = (1000, 1000) })
    expect run_command(command) == CommandResult {}
    expect access_to("new") == Access { mode: expected, group: 1000 }
  })
}

test "an existing output keeps its permissions" with scenarios {
  with_command(each(replacing_commands), each(private, 0o755), command => {
    write_file("new", "old")
    had = access_to("new")
    expect run_command(command) == CommandResult {}
    expect access_to("new") == had
  })
}

type Meddling = leave_alone | chmod | chgrp | remove | put_file | put_link

// Does something to "new". Returns the access that a run should then give it, unless it's new.
fn meddle(meddling: Meddling) -> Access? {
  main_host().run_function(() => {
    if meddling is :remove | :put_file | :put_link { io.remove("new") }
    match meddling {
      :leave_alone | :remove => {}
      :chmod => file_details.chmod("new", 0o700)
      :chgrp => file_details.chown("new", none, 77)
      :put_file => io.save("new", "another")
      :put_link => file_details.make_symlink("kept", "new")
    }
  })

  if meddling is :put_link { none } else { access_to("new") }
}

test "whatever becomes of OUTPUT during a run, what's unfinished is private, and the end decides"
    with scenarios {
  (is_there, meddling) = each(Meddling.all.map(meddling => (true, meddling)) + [(false, :put_file)])
  with_command(each(replacing_commands), 0o640, command => {
    _ = run_command(command.replace("new", "twin"))
    if is_there { write_file("new", "old") }
    had = all_names()
    operation = each(1..=most_file_operations)
    (outcome, expected) = sim.pause_at_file_operation(
      operation,
      1m,
      () => run_command(command),
      _ => {
        draft = try all_names().first_where(name => name != "new" and not had.has(name))
        if bytes_of(draft) == bytes_of("twin") { return none }  // This is the last instant.
        expect access_to(draft)?.mode == private
        some(meddle(meddling) else Access { mode: 0o640, group: staff })
      },
    )

    expect outcome == CommandResult {} and bytes_of("new") == bytes_of("twin")
    if operation == most_file_operations { expect expected is none }  // So none was left out.
    if expected is some(some(access)) { expect access_to("new") == access }
  })
}

test "the copy of a read-only input isn't replaced" with scenarios {
  with_command(each(replacing_commands), 0o444, command => {
    expect run_command(command) == CommandResult {}
    expect run_command(command) == refusal(2, "\"new\": access is denied")
  })
}

test "a run succeeds on a disk that has no permissions" with scenarios {
  with_each_command(0o644, command => {
    main_host().edit_disk(disk => { disk.fixed_mode = 0o700 })
    expect run_command(command) == CommandResult {}
  })
}

test "an output gets its permissions in a folder that can't be listed" with scenarios {
  with_each_command(0o640, command => {
    main_host().run_function(() => file_details.make_folder("drop", 0o300))
    expect run_command(command.replace("new", "drop/new")) == CommandResult {}
    main_host().run_function(() => io.rename("drop/new", "new"))
    expect access_to("new") == Access { mode: 0o640, group: staff }
  })
}

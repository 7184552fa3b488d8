import crc
import server/scenarios { CommandResult, read_file, run_command, write_file }
import ../helpers { noise }
import ../main { bytes_of, refusal, with_segments, with_tool }
import ./old_files { old_file }

test "a damaged file is refused, wherever the range is" with scenarios {
  files = each("bad -", "bad kept", "- -", "- kept")
  with_segments(() => {
    for input in [
      old_file.replace("goat", "XXXX"),
      bytes_of("a.dmc").replace("ur f", "XXXX"),
      bytes_of("a.dmc").replace("n\n", "XX"),
    ] {
      write_file("bad", input)
      for options in ["--length 4", "--length 0", "--from 28 --length 2", "--from 99"] {
        outcome = run_command("decompress {files} {options}", input)
        expect CommandResult { ..outcome, stdout: "" } == refusal(1, "a block is damaged")
        expect read_file("kept") == "precious"
      }
    }
  })
}

// Returns the file for random pages that each end in their own CRC-32, and those pages.
fn packed_pages(count: Size, skipped: Size, options: Str) -> (List<u8>, List<u8>) {
  random_bytes = noise(4092 * (skipped + count))[4092 * skipped..]
  pages =
    random_bytes.chunks(4092).list().flat_map(page => concat([page, crc.crc32(0, page).le_bytes()]))
  expect run_command("compress - pages.dmc --states 65280{options}", input: pages)
    == CommandResult {}
  (bytes_of("pages.dmc"), pages)
}

type Mishap = first_page_overwritten | last_page_overwritten | spliced

test "damage is noticed in pages that end in their own CRC-32" with scenarios {
  (options, header_size) = each(("", 16), (" --segment 131072", 40))
  mishap = each(Mishap.all)
  with_tool(() => {
    (file, pages) = packed_pages(18, 0, options)
    (start, second_block, last) = (header_size + 9, header_size + 9 + 32_768, file.size - 4096)
    (damaged, kept) = match mishap {
      :first_page_overwritten =>
        (concat([file[..start], file[start + 4096..][..4096], file[start + 4096..]]), 0)
      :last_page_overwritten => (concat([file[..last], file[last - 4096..last]]), 65_536)
      :spliced =>
        (concat([file[..second_block], packed_pages(18, 18, options).0[second_block..]]), 32_768)
    }

    write_file("bad", damaged)
    for command in ["bad kept", "- kept", "bad kept --length 9", "bad /dev/null --from 70000"] {
      expect run_command("decompress {command}", input: damaged) == refusal(1, "a block is damaged")
    }

    outcome = run_command("salvage bad rest")
    if kept == 0 {
      expect outcome == refusal(1, "nothing could be salvaged")
    } else {
      expect outcome == refusal(3, "lost everything from {kept}")
      expect bytes_of("rest") == pages[..kept]
    }
  })
}

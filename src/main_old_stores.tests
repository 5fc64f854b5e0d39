// A store that an earlier version wrote still opens.
import codec
import server/scenarios { CommandResult, run_command, write_file }
import ./main { commit_rows, run_lines, store_file, with_store }
import ./main_damage { expect_mismatch }

// A store that was killed with b's delete open, from before a log had its pages' checksums.
const earlier_log = """
  9b385f8c110000000000000028b180e45be6ffc4822f3e64fa60835e9965e9fbf6021840025c000000000000008a819a
  d4df649759822f3e64faa1037f0f766bab8660015840c3d92cfa0100000000403d000000030000000000000000000000
  00000000000000000000000000000000000000000000000000000000000000000000006a616d835e9965e9fbf6021840
  026d000000000000008090d01410cea91e822f3e64faa1037f0f766bab86a1032a22e437b66d416200c17559436a616d
  0158406504c6770000000000000000000000000000000000000000000000000000000000000000000000000000000000
  00000000000000000000000000000000000000835e9965e9fbf602184002
  """

const earlier_pages = """
  72042adc010000000040230000001d00000000000000000000000000000000000000006170706c65732c207065617273
  2c20706c756d7320616e642066696773dc36c9a001000000004029000000170000000000000000000000000000000000
  00000000000000000062726561642c2062757474657220616e6420686f6e6579
  """

fn write_earlier_store() {
  for (name, hex) in [("log", earlier_log), ("pages", earlier_pages)] {
    write_file("db/{name}", codec.from_hex(hex.replace("\n", "")) else panic("it's hex"))
  }
}

test "a store from an earlier version takes keyed rows" with scenarios {
  with_store(64, () => {
    write_earlier_store()
    commit_rows([`@cart "tea"`])
    expect run_command("rows db").stdout
      == "0:0 \"apples, pears, plums and figs\"\n1:0 \"jam\"\n1:1 @cart \"tea\"\n"
  })
}

test "a store from an earlier version is read, and is checked after its next run" with scenarios {
  with_store(64, () => {
    write_earlier_store()
    older = store_file("pages")
    stdout = "0:0 \"apples, pears, plums and figs\"\n1:0 \"jam\"\n"
    expect run_lines("rows")
      == CommandResult { stdout, stderr: "pagestore: recovery rolled back b\n" }
    expect run_command("rows db") == CommandResult { stdout }
    write_file("db/pages", older)
    expect_mismatch()
  })
}

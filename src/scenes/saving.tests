// Each cow's history, which has to survive whatever goes wrong.
import server/scenarios {
  check_all_or_nothing, check_concurrent, CommandResult, read_file_bytes, run_command, write_file,
}
import ../collars { download, january, standing }
import ../history { History }
import ../main { with_tool }
import ./farm { saved_history, write_history }

test "cows whose names differ only in case have their own histories" with scenarios {
  with_tool(() => {
    for cow in ["Mo", "mo"] { write_file("{cow}.bin", standing(3)) }
    expect run_command("--history herd Mo.bin mo.bin").exit_code == 0
    for cow in ["Mo", "mo"] { expect saved_history(cow).hours.size == 1 }
  })
}

test "in separate runs, two ways to write a number keep their own histories" with scenarios {
  with_tool(() => {
    for day, cow in ["412", "0412"] {
      write_file("{cow}.bin", download(january(7 + day, 2), [180]))
      expect run_command("--history herd --min-days 1 {cow}.bin") == CommandResult {
        stdout: "Likely in heat: 0 cows\nNot yet assessable: 1 cow\n  {cow}  0 of 1 baseline days\n",
      }
    }

    for cow in ["412", "0412"] { expect saved_history(cow).hours.size == 1 }
  })
}

test "a history that's damaged or another cow's is neither used nor overwritten" with scenarios {
  (contents, problem) =
    each((copy "junk".bytes, "is damaged"), (History.new("b").encode(), "is another cow's"))

  with_tool(() => {
    write_file("a.bin", standing(3))
    write_file("herd/a.history", contents)
    expect run_command("--history herd a.bin") == CommandResult {
      exit_code: 1,
      stdout: "Likely in heat: 0 cows\nNot assessed: 1 cow\n  a  her history can't be updated\n",
      stderr: "collar: herd/a.history: the history {problem}\n",
    }

    expect read_file_bytes("herd/a.history") == contents
  })
}

test "a history that already has hours from 1970 keeps them, and is still added to" with scenarios {
  with_tool(() => {
    write_history([0, january(6)], 180)
    write_file("a.bin", download(january(7), [180, 180, 180]))
    result = run_command("--history herd --min-days 1 a.bin")
    expect result.exit_code == 0 and result.stdout.contains("No sign of heat")

    saved = saved_history("a")
    expect saved.hours.size == 9 and saved.hours.has(0)
  })
}

// Leaves a cow with a history, and two more downloads that aren't in it yet.
fn prepare_downloads() {
  for day, folder in ["mon", "tue", "wed"] {
    write_file("{folder}/a.bin", download(january(7 + day), [300], minutes: 1))
  }

  expect run_command("--history herd mon/a.bin").exit_code == 0
}

test "whatever fails, a cow's history is the old one or the new one" with scenarios {
  with_tool(() => {
    prepare_downloads()
    check_all_or_nothing("--history herd tue/a.bin")
  })
}

test "two runs at once both reach the history" with scenarios {
  with_tool(() => {
    prepare_downloads()
    check_concurrent("--history herd tue/a.bin", "--history herd wed/a.bin")
  })
}

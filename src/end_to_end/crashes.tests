// What's left after a kill, a power cut or a failing disk.
import server/scenarios {
  check_all_or_nothing, power_loss, read_file_bytes, run_command, write_file,
}
import ../main {
  flawed_buildings, output, small_join, street, tiles_joined, undisturbed_join, with_busy_street,
  with_loaded_store, with_tool,
}

test "whatever fails, a load leaves the old table or the new one" with scenarios {
  with_tool(() => {
    _ = output("load db roads roads")
    check_all_or_nothing("load db roads buildings --memory 1K", reads: ["status db"])
  })
}

test "whatever fails, a load that skips leaves the old table or the new one" with scenarios {
  with_tool(() => {
    write_file("flawed", flawed_buildings)
    _ = output("load db roads roads")
    check_all_or_nothing("load db roads flawed --skip-bad --memory 1K", reads: ["status db"])
  })
}

test "whatever fails, a join has no report or the whole one, and can be finished" with scenarios {
  set_time_limit(120s)
  with_busy_street(() => check_all_or_nothing(small_join, reads: ["report db --within 3"]))
}

test "whatever fails, no committed tile is lost or joined again" with scenarios {
  set_time_limit(120s)
  with_busy_street(() => {
    expected = undisturbed_join()
    _ = output("{small_join} --max-tiles 2")
    simulate(() => { _ = run_command(small_join) })
    power_loss()

    expect tiles_joined() >= 2
    expect (output(small_join), output("report db --within 3")) == expected
  })
}

test "whatever fails, work on other tables is never mixed in" with scenarios {
  with_busy_street(() => {
    expected = undisturbed_join()
    _ = output("{small_join} --max-tiles 2")
    _ = output("load db roads roads")
    simulate(() => { _ = run_command("{small_join} --max-tiles 1") })

    _ = output("load db roads -", street)
    expect (output(small_join), output("report db --within 3")) == expected
  })
}

test "whatever fails, a join is dropped or still whole" with scenarios {
  with_busy_street(() => {
    _ = output(small_join)
    check_all_or_nothing("drop db --within 3", reads: ["report db --within 3", "status db"])
  })
}

test "whatever fails, a paused join is dropped or can still be finished" with scenarios {
  with_busy_street(() => {
    expected = undisturbed_join()
    _ = output("{small_join} --max-tiles 2")
    simulate(() => { _ = run_command("drop db --within 3") })
    power_loss()

    expect (output(small_join), output("report db --within 3")) == expected
  })
}

test "whatever fails, a schedule that succeeds is whole, and the store is unchanged"
    with scenarios {
  command = "schedule db --within 5 --memory 1K {each("", "--gap 9")}"
  paths = ["db/roads.table", "db/buildings.table", "db/within-5.result"]
  with_loaded_store(() => {
    _ = output("join db --within 5")
    (expected, files) = (output(command), paths.map(path => read_file_bytes(path)))
    simulate(() => {
      result = run_command(command)
      expect if result.exit_code == 0 {
        result.stdout == expected
      } else {
        expected.starts_with(result.stdout)
      }
    })

    expect (output(command), paths.map(path => read_file_bytes(path))) == (expected, files)
  })
}

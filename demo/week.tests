import tasks
import server/scenarios {
  CommandResult, becomes_true, check_all_or_nothing, check_concurrent, read_file_bytes, run_command,
  set_disk_fault, start_command, write_file,
}

const readme: [u8] = embed "../README.md"
const source: [u8] = embed "week.stet"

with scenarios

test "this is the job that callers copy from the README" {
  expect readme.contains(source.replace("import gridprint", "import local/gridprint"))
}

fn with_job(scene: fn()) { scenarios.run(main, autostart: false, scene) }

// What the job prints in each of its first weeks, counting from 0.
fn week(number: Int) -> CommandResult {
  var stdout = ""
  for id in 7 * number..7 * number + 7 {
    stdout.add("layout {id} has its clue at ({(id + 1) % 15}, {(id + 1) / 15})\n")
  }

  CommandResult { stdout }
}

test "a job that has run out of layouts prints nothing, and leaves the archive as it was" {
  with_job(() => {
    for number in 0..32 { expect run_command("") == week(number) }
    expect week(31).stdout.ends_with("layout 223 has its clue at (14, 14)\n")
    saved = read_file_bytes("layouts.gridprint") else panic("the job saved nothing")
    expect run_command("") == CommandResult { stdout: "" }
    expect read_file_bytes("layouts.gridprint") == saved
  })
}

test "runs that start together give what they would have one after another" {
  with_job(() => {
    runs = simulate(only: [], () => tasks.map_index(2, _ => run_command("")))
    expect runs.has(week(0)) and runs.has(week(1))
    expect run_command("") == week(2)
  })
}

test "a run may start at any point in another" {
  has_archive = each(false, true)
  with_job(() => {
    if has_archive { expect run_command("") == week(0) }
    check_concurrent("", "")
  })
}

test "a run that's killed before it has saved doesn't hold up the next" {
  with_job(() => {
    expect run_command("") == week(0)
    set_disk_fault(:slow(10s))
    killed = start_command("")
    expect becomes_true(5s, () => killed.stdout() == week(1).stdout)
    killed.signal(:kill)
    set_disk_fault(:ok)
    expect run_command("") == week(1)
  })
}

test "a run saves all of its layouts or none, wherever it loses its power or its disk" {
  with_job(() => {
    expect run_command("") == week(0)
    check_all_or_nothing("")
  })
}

test "an archive that's empty or cut short ends the job, and is left as it was" {
  is_empty = each(false, true)
  with_job(() => {
    expect run_command("") == week(0)
    saved = read_file_bytes("layouts.gridprint") else panic("the job saved nothing")
    damaged = saved[..if is_empty { 0 } else { saved.size - 1 }]
    write_file("layouts.gridprint", damaged)
    run = run_command("")
    expect run.exit_code == 1 and run.stdout == ""
    expect read_file_bytes("layouts.gridprint") == damaged
  })
}

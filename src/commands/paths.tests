// A final `/.` is ignored on any path that a command takes.
import file_details
import io
import server/scenarios { CommandResult, main_host, read_file_bytes, run_command, write_file }
import /src/main { flag, with_tool }
import /src/samples { plain_grout }
import ./printed { failure, summary }
import ./saved { files_in }

test "a folder's path may end in /." with scenarios {
  with_tool(() => {
    if each(true, false) { main_host().run_function(() => io.make_folders("out")) }
    expect run_command("film plain out/. --seconds 1 --fps 1")
      == summary(last_frame: 1, fps: 1, grout: plain_grout)
    saved = files_in("out")
    expect saved.map(file => copy file.0) == ["frame-0000.ppm", "frame-0001.ppm", "points.csv"]
    expect run_command("show plain out/. --seconds 1 --fps 1")
      == failure(2, "the folder isn't empty")
    expect files_in("out") == saved
  })
}

test "any path works just as it does without a final /." with scenarios {
  set_time_limit(120s)
  command = each("film SCENE OUT --seconds 1 --fps 1", "preview SCENE OUT")
  (from, to) = each(
    ("flag", "new"),
    ("flag", "no/new"),
    ("flag", "empty"),
    ("flag", "link"),
    ("flag", "full"),
    ("flag", "flag"),
    ("absent", "new"),
  )
  (scene_end, out_end) = each(("/.", ""), ("", "/."), ("/./.", "/./."))
  with_tool(() => {
    for folder in ["a", "b"] {
      write_file("{folder}/flag", flag)
      write_file("{folder}/full/notes", "")
      main_host().run_function(() => io.make_folders("./{folder}/empty"))
    }

    main_host().run_function(() => {
      file_details.make_symlink("empty", "a/link")
      file_details.make_symlink("empty", "b/link")
    })

    plainly = run_command(command.replace("SCENE", "a/{from}").replace("OUT", "a/{to}"))
    dotted =
      run_command(command.replace("SCENE", "b/{from}{scene_end}").replace("OUT", "b/{to}{out_end}"))
    expect dotted == CommandResult { ..plainly, stderr: plainly.stderr.replace("\"a/", "\"b/") }
    for name in [to, "{to}/frame-0001.ppm", "{to}/points.csv"] {
      expect read_file_bytes("b/{name}") == read_file_bytes("a/{name}")
    }
  })
}

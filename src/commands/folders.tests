// A run keeps to the folder that it found empty, and leaves no points.csv there unless it finishes.
import file_details
import io
import sim
import server/scenarios {
  check_concurrent, main_host, read_file, read_file_bytes, run_command, write_file,
}
import /src/main { with_tool }
import ./printed { failure }
import ./saved { files_in }

test "film leaves a folder that's in use alone" with scenarios {
  with_tool(() => {
    expect run_command("film flag out --seconds 2 --fps 1").exit_code == 0
    points = read_file("out/points.csv")
    expect run_command("film door out") == failure(2, "the folder isn't empty")
    expect read_file("out/points.csv") == points
  })
}

test "two films are never mixed in one folder" with scenarios {
  with_tool(() => {
    check_concurrent("film flag out --seconds 1 --fps 1", "film door out --seconds 2 --fps 1")
  })
}

test "a show and a film are never mixed in one folder" with scenarios {
  with_tool(() => {
    check_concurrent(
      "show flag out --seconds 1 --fps 1 --hold 1",
      "film door out --seconds 2 --fps 1",
    )
  })
}

test "a show doesn't write into a round that takes its folder's name" with scenarios {
  with_tool(() => {
    expect run_command("show flag other --seconds 1 --fps 1 --hold 0").exit_code == 0
    finished = files_in("other")
    operation = each(1..=60)
    _ = sim.pause_at_file_operation(
      operation,
      1m,
      () => run_command("show door round --seconds 2 --fps 1 --hold 0"),
      _ => main_host().run_function(() => {
        if io.exists("round/frame-0000.ppm") {
          io.rename("round", "old")
          io.rename("other", "round")
        }
      }),
    )

    expect files_in("other") == finished or files_in("round") == finished
  })
}

// What a host might do during a run into `link`, which leads to quiz/round. A finished round is in
// spare/round.
table Upset      | moves_ours_to: Text? | moves_theirs_to: Text {
  move           | "old"                | "spare/round"
  replace        | "old"                | "quiz/round"
  replace_parent | "old/round"          | "quiz/round"
  repoint        | "quiz/round"         | "spare/round"
  delete         | none                 | "spare/round"
  overwrite      | none                 | "quiz/round"
  move_files_in  | none                 | "quiz/round"
}

fn Upset.happen(self) {
  match self {
    :move => io.rename("quiz/round", "old")
    :replace => {
      io.rename("quiz/round", "old")
      io.rename("spare/round", "quiz/round")
    }
    :replace_parent => {
      io.rename("quiz", "old")
      io.rename("spare", "quiz")
    }
    :repoint => {
      io.remove("link")
      file_details.make_symlink("spare/round", "link")
    }
    :delete => io.remove_tree("quiz/round")
    :overwrite => {
      io.remove_tree("quiz/round")
      io.rename("spare/round", "quiz/round")
    }
    :move_files_in => for name in io.list_names("spare/round") {
      io.rename("spare/round/{name}", "quiz/round/{name}")
    }
  }
}

// Returns false if the run ended before that file operation.
fn check_upset(command: Str, upset: Upset, operation: Int) -> Bool {
  main_host().run_function(() => {
    for folder in ["quiz", "spare", "old", "link", "calm"] { io.remove_tree("./{folder}") }
    io.make_folders("quiz/round")
    file_details.make_symlink("quiz/round", "link")
  })

  calm = run_command("{command} flag calm --seconds 1 --fps 1")
  expect run_command("film dot spare/round --seconds 2 --fps 1").exit_code == 0
  theirs = files_in("spare/round")
  (result, paused) = sim.pause_at_file_operation(
    operation,
    1m,
    () => run_command("{command} flag link --seconds 1 --fps 1"),
    _ => main_host().run_function(() => {
      had = io.list_names("quiz/round")
      upset.happen()
      had
    }),
  )

  had = paused else return false
  kept = files_in(upset.moves_theirs_to)
  expect if upset == :move_files_in { theirs.all(file => kept.has(file)) } else { kept == theirs }
  match result.exit_code {
    0 => {
      expect result == calm
      if upset.moves_ours_to is some(ours) {
        expect files_in(ours) == files_in("calm")
      } else {
        expect had.has("points.csv")
      }
    }
    2 => expect had.is_empty() and result == failure(2, "the folder isn't empty")
    else => expect result.exit_code == 3 and result.stdout == ""
  }

  true
}

test "whatever happens to its folder, a run finishes there or fails, and harms no round"
    with scenarios {
  set_time_limit(120s)
  (command, upset) = (each("film", "show --hold 1"), each(Upset.all))
  with_tool(() => {
    write_file("dot", "picture 1 1 green\n")
    var operation = 1
    while check_upset(command, upset, operation) { operation += 1 }
    expect operation > 20
  })
}

test "a film that runs out of disk has no points.csv, and prints no release times" with scenarios {
  with_tool(() => {
    // A frame is 1,813 bytes, so the last case has room for all three, but not for the points.
    room = each(0, 2000, 4000, 3 * 1813 + 10)
    main_host().edit_disk((edit disk) => disk.free_bytes = room)
    result = run_command("film door out --seconds 2 --fps 1")
    expect result.exit_code == 3 and result.stdout == ""
    expect read_file("out/points.csv") is none
    expect (read_file_bytes("out/frame-0002.ppm") is not none) == (room >= 3 * 1813)
  })
}

test "a show that runs out of disk in its hold has no points.csv" with scenarios {
  with_tool(() => {
    // A frame is 57,614 bytes, so there's room for the round's three, and one more.
    main_host().edit_disk((edit disk) => disk.free_bytes = 4 * 57_614 + 1000)
    result = run_command("show door out --seconds 2 --fps 1")
    expect result.exit_code == 3 and result.stdout == ""
    expect read_file_bytes("out/frame-0003.ppm") is not none and read_file("out/points.csv") is none
  })
}

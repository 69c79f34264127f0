// What build leaves on the disk, and what expand finds there, whatever else is going on.
import server/scenarios {
  check_concurrent, main_host, read_file, run_command, set_disk_fault, write_file,
}
import sim
import ./main { build_list, expand_saved, refusal, saved_pair, spellings_in, with_tool }

test "build never overwrites the list" with scenarios {
  name = each("words.aff", "words.dic", "words.aff.draft", "words.dic.draft")
  (folder, path) = each((".", name), ("out", "out/{name}"))
  with_tool(() => {
    write_file(path, "cat\tcat\ncat\tcats\n")
    expect run_command("build {path} -o {folder}")
      == refusal(2, "the output would overwrite {path}")
    expect read_file(path) == "cat\tcat\ncat\tcats\n"
  })
}

// These two lists give group 1 different meanings.
const nouns = "cat\ncat\tcats\ndog\ndog\tdogs\n"
const verbs = "jump\njump\tjumped\nwalk\nwalk\twalked\n"

test "a full disk leaves the old files, and is reported" with scenarios {
  with_tool(() => {
    _ = build_list(nouns)
    write_file("verbs", verbs)
    old_pair = saved_pair()

    set_disk_fault(:full)
    failed = run_command("build verbs -o out")
    expect failed.exit_code == 3 and failed.stdout == ""
    expect failed.stderr.starts_with("affixer: couldn't save: ")
    expect saved_pair() == old_pair
  })
}

test "a disk with room for the rules alone leaves the old files, and no drafts" with scenarios {
  with_tool(() => {
    _ = build_list(nouns)
    write_file("verbs", verbs + "a".repeat(50_000))
    old_pair = saved_pair()

    main_host().edit_disk((edit disk) => disk.free_bytes = 20_000)
    expect run_command("build verbs -o out")
      == refusal(3, "couldn't save: out/words.dic.draft: the disk is full")
    expect saved_pair() == old_pair
    expect read_file("out/words.aff.draft") is none and read_file("out/words.dic.draft") is none
  })
}

test "whatever fails, a dictionary is only ever beside its own rules" with scenarios {
  with_tool(() => {
    _ = build_list(verbs)
    new_pair = saved_pair()
    _ = build_list(nouns)
    old_pair = saved_pair()

    write_file("verbs", verbs)
    exit_code = simulate(() => run_command("build verbs -o out").exit_code)
    expect saved_pair() == new_pair
      or (exit_code != 0 and (saved_pair() == old_pair or saved_pair().1 is none))
    expect read_file("verbs") == verbs

    _ = build_list(verbs)
    expect saved_pair() == new_pair
    expect read_file("out/words.aff.draft") is none and read_file("out/words.dic.draft") is none
  })
}

test "two builds at once act as if one ran after the other" with scenarios {
  with_tool(() => {
    write_file("nouns", nouns)
    write_file("verbs", verbs)
    check_concurrent("build nouns -o out", "build verbs -o out")
  })
}

test "a build that has to wait long for another says nothing of it" with scenarios {
  with_tool(() => {
    write_file("nouns", nouns)
    write_file("verbs", verbs)
    operation = each(1..=80)
    (paused, meanwhile) = sim.pause_at_file_operation(
      operation,
      20s,  // After 30 seconds, the paused operation would time out.
      () => run_command("build nouns -o out"),
      _ => run_command("build verbs -o out"),
    )

    if operation == 80 { expect meanwhile is none }  // So no operation was left out.

    expect paused.exit_code == 0 and paused.stderr == ""
    if meanwhile is some(waited) { expect waited.exit_code == 0 and waited.stderr == "" }
  })
}

test "expand never pairs one build's rules with the next one's dictionary" with scenarios {
  with_tool(() => {
    _ = build_list(nouns)
    write_file("verbs", verbs)
    check_concurrent("expand out/words.aff out/words.dic", "build verbs -o out", busy: [
      "was replaced",
    ])
  })
}

test "whatever is built while expand is paused, it prints one whole list or nothing"
    with scenarios {
  lists: List<Text> = [nouns, verbs, nouns + verbs, "ox\n"]
  with_tool(() => {
    var built: List<Text> = [lists[each(0..4)]]
    _ = build_list(built[0])

    (next, build_count, operation) = (each(0..4), each(1, 2), each(1..=12))
    later = List.filled_by(build_count, count => lists[(next + count) % 4])
    (expanded, meanwhile) = sim.pause_at_file_operation(
      operation,
      1m,
      () => expand_saved(),
      _ => later.map(list => build_list(list)),
    )

    if operation == 12 { expect meanwhile is none }  // So no operation was left out.

    if meanwhile is not none { built.append(later) }
    if expanded.exit_code == 0 or meanwhile is none {
      expect built.map(list => spellings_in(list)).has(expanded.stdout)
    } else {
      expect expanded == refusal(2, "out/words.dic: it was replaced while it was being read")
    }
  })
}

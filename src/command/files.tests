// Which files the command will replace with its map, and what it says when it can't write.
import file_details
import server/scenarios {
  CommandResult, main_host, read_file, read_file_bytes, run_command, start_command, write_file,
}
import ../main { refusal, saved_picture, with_tool, yard, yard_table }

test "the map never overwrites the scene" with scenarios {
  with_tool(() => {
    expect run_command("yard ./yard") == refusal(2, "the map would overwrite the scene")
    expect read_file("yard") == yard
  })
}

const friday = """
  title Friday
  area 0 0 200 120
  source Generator: 50 50 7 84 82 77 73 70 67 62 55
  address 4 Mill Lane: 120 50
  """

const saturday = """
  title Saturday
  area 0 0 200 120
  source The Anchor bar: 150 60 3 88 83 76 76 74 70 63 54
  address 4 Mill Lane: 120 50
  """

fn not_a_picture(name: Str) -> CommandResult {
  refusal(2, "the map would overwrite {name}, which isn't a PPM picture")
}

test "naming a second scene as the map loses neither, and then each can be mapped" with scenarios {
  with_tool(() => {
    write_file("friday.txt", friday)
    write_file("saturday.txt", saturday)
    expect run_command("friday.txt saturday.txt") == not_a_picture("saturday.txt")
    expect read_file("saturday.txt") == saturday

    expect run_command("saturday.txt map.ppm") == CommandResult {
      stdout: """
        Address      dB(A)    63   125   250   500    1k    2k    4k    8k  Loudest source
        4 Mill Lane   58.1  67.5  62.5  55.5  55.5  53.5  49.5  42.5  33.5  The Anchor bar (58.1)

        """,
    }

    expect run_command("friday.txt map.ppm") == CommandResult {
      stdout: """
        Address      dB(A)    63   125   250   500    1k    2k    4k    8k  Loudest source
        4 Mill Lane   56.0  64.0  62.0  57.0  53.0  50.0  47.0  42.0  35.0  Generator (56.0)

        """,
    }
  })
}

test "a note isn't taken for a picture by its name or its first letters" with scenarios {
  with_tool(() => {
    write_file("notes.ppm", "P6 permit, renewed in May\n")
    expect run_command("yard notes.ppm --size 100") == not_a_picture("notes.ppm")
    expect read_file("notes.ppm") == "P6 permit, renewed in May\n"
  })
}

test "whatever a file holds, it's replaced just if it's empty or its first line is P6" (
  rest: List<u8>,
) with scenarios {
  contents = concat([each("", "P", "P6", "P6\n", "P6\r\n", "P3\n", "\nP6\n"), rest])
  with_tool(() => {
    write_file("map", contents)
    outcome = run_command("yard map --size 100")
    if contents.is_empty() or contents.split('\n').first() == "P6".bytes {
      expect outcome == CommandResult { stdout: yard_table }
      expect (read_file_bytes("map") else []).starts_with("P6\n688 206\n255\n")
    } else {
      expect outcome == not_a_picture("map")
      expect read_file_bytes("map") == contents
    }
  })
}

test "a map replaces an older one, unless the scene is refused" with scenarios {
  with_tool(() => {
    write_file("map", "P6\nlast week's")
    expect run_command("typo map").exit_code == 1
    expect read_file("map") == "P6\nlast week's"

    expect run_command("yard map --size 120").exit_code == 0
    expect saved_picture().height == 212
  })
}

test "a file that can be written but not read is left alone, unless it's empty" with scenarios {
  with_tool(() => {
    write_file("map", "P6\nlast week's")
    write_file("blank", "")
    file_details.chmod("map", 0o200)
    file_details.chmod("blank", 0o200)

    expect run_command("yard map --size 100")
      == refusal(2, "the map would overwrite map, which can't be read: access is denied")
    expect read_file("map") == "P6\nlast week's"
    expect run_command("yard blank --size 100") == CommandResult { stdout: yard_table }
  })
}

test "a map whose path can't be looked at is a map that wasn't saved" with scenarios {
  with_tool(() => {
    main_host().edit_disk(disk => { disk.denied = ["locked", "locked/map"] })
    expect run_command("yard locked/map --size 120")
      == refusal(3, "the map wasn't saved: \"locked/map\": access is denied")
  })
}

test "it says when the map can't be saved" with scenarios {
  with_tool(() => {
    expect run_command("yard nowhere/map --size 120")
      == refusal(3, "the map wasn't saved: \"nowhere/map\": no such file or folder")
  })
}

test "a closed pipe ends it quietly, with the map saved" with scenarios {
  with_tool(() => {
    command = start_command("yard map --size 120")
    command.close_output()
    expect command.wait_for_exit(1m) == 141
    expect command.stderr() == ""
    expect saved_picture().height == 212
  })
}

// The settings file: when it's checked, replaced or left alone.
import json
import random
import firmware/phy { Registers }
import server/scenarios {
  CommandResult, check_all_or_nothing, check_concurrent, read_file_bytes, run_command, write_file,
}
import /src/board { Board }
import /src/samples { lane_layout, random_board }
import /src/saved
import ./boards { healthy }
import ./machine { boot, broken, on_machine, small }

const restored = CommandResult {
  stdout: "Accepted the saved settings for 4800 MT/s after 5 pattern tests.\n",
}

test "the first boot saves its settings, and later ones only check them" with scenarios {
  on_machine(() => {
    expect run_command("small.json --settings s").stdout.ends_with("\nSaved the settings.\n")
    first = read_file_bytes("s")
    expect run_command("small.json --settings s --seed 2") == restored
    expect read_file_bytes("s") == first
    expect run_command("small.json --settings s --retrain").stdout.contains("Margins at 4800")
  })
}

test "saved settings that fail, or are damaged, are replaced" with scenarios {
  on_machine(() => {
    write_file("other.json", small.replace("51.5", "62"))
    expect run_command("other.json --settings s").exit_code == 0
    expect run_command("small.json --settings s").stdout
      .starts_with("Rejected the saved settings: DQ2 failed at the late margin.\n")
    expect run_command("small.json --settings s") == restored

    write_file("s", (read_file_bytes("s") else [])[1..])
    expect run_command("small.json --settings s").stdout
      .starts_with("The saved settings are damaged.\n")
    expect run_command("small.json --settings s") == restored
  })
}

test "saved settings that fail in noise are replaced, and the new ones are then kept"
    with scenarios {
  board = Board {
    lanes: [lane_layout(68.0, [66.0, 77.0, 65.0, 67.0, 78.0, 75.0, 61.0, 75.0], 25.0, 48.0)],
  }

  on_machine(() => {
    expect boot(board, "--settings s") == CommandResult {
      stdout: """
        Rejected 6400 MT/s: no setting was found at which every wire has the margin.
        Rejected 5600 MT/s: too little timing margin on DQ0-DQ7.

        Margins at 4800 MT/s, with the threshold at 430 mV:
        wire taps      early and late ps, 5 a column       low and high mV, 30 a column
        DQS0   98
         DQ0   20  45  ...---======|======---...  45  255  ....------==|==------.... 255
         DQ1    5  35  .....-======|======-.....  35  210  .....-----==|==---....... 165
         DQ2   21  45  ...---======|======---...  45  225  .....-----==|==-------... 285
         DQ3   18  40  ....--======|======--....  40  240  ....------==|==------.... 255
         DQ4    4  35  .....-======|======-.....  35  195  ......----==|==---....... 150
         DQ5    8  30  ......======|======-.....  35  180  ......----==|==-----..... 225
         DQ6   26  45  ...---======|======---...  45  255  ....------==|==---------. 330
         DQ7    8  35  .....-======|======--....  40  165  .......---==|==-----..... 225
        Key: | chosen  = required  - spare  . fails  x required, but fails  + or more
        Weakest: DQ4, with a voltage window of 345 mV.

        Accepted 4800 MT/s after 120 pattern tests.
        Saved the settings.

        """,
    }

    expect boot(board, "--settings s --seed 8") == CommandResult {
      stdout: """
        Rejected the saved settings: DQ4 failed at the early margin.
        Rejected 6400 MT/s: no setting was found at which every wire has the margin.
        Rejected 5600 MT/s: too little timing margin on DQ1-DQ7.
        Rejected 4800 MT/s: too little timing margin on DQ4.

        Margins at 4000 MT/s, with the threshold at 445 mV:
        wire taps      early and late ps, 10 a column      low and high mV, 30 a column
        DQS0  102
         DQ0   20  70  .....----===|===----.....  75  300  ..--------==|==---------. 330
         DQ1    6  65  ......---===|===---......  65  315  ..--------==|==--------.. 315
         DQ2   21  65  ......---===|===----.....  70  300  ..--------==|==---------. 345
         DQ3   18  70  .....----===|===----.....  70  300  ..--------==|==---------. 330
         DQ4    4  65  ......---===|===---......  65  285  ...-------==|==--------.. 300
         DQ5    8  60  ......---===|===---......  65  300  ..--------==|==--------.. 300
         DQ6   26  65  ......---===|===---......  65  300  ..--------==|==---------- 360
         DQ7    8  65  ......---===|===----.....  70  300  ..--------==|==--------.. 315
        Key: | chosen  = required  - spare  . fails  x required, but fails  + or more
        Weakest: DQ4, with a voltage window of 585 mV.

        Accepted 4000 MT/s after 122 pattern tests.
        Saved the settings.

        """,
    }

    expect boot(board, "--settings s --seed 9") == CommandResult {
      stdout: "Accepted the saved settings for 4000 MT/s after 5 pattern tests.\n",
    }
  })
}

test "an empty settings file counts as damaged, and is replaced" with scenarios {
  on_machine(() => {
    write_file("s", "")
    run = boot(healthy(), "--settings s")
    first = boot(healthy(), "--settings s --retrain").stdout
    expect run == CommandResult { stdout: "The saved settings are damaged.\n" + first }
  })
}

test "nothing is saved unless a speed is accepted" with scenarios {
  on_machine(() => {
    expect run_command("broken.json --settings s").exit_code == 1
    expect read_file_bytes("s") is none

    expect run_command("small.json --settings s").exit_code == 0
    expect run_command("broken.json --settings s").exit_code == 1
    expect run_command("small.json --settings s") == restored
  })
}

test "settings never overwrite the board, and a failed save is reported" with scenarios {
  on_machine(() => {
    expect run_command("small.json --settings ./small.json --retrain")
      == CommandResult { exit_code: 2, stderr: "memtrain: --settings names the board's own file\n" }

    unsaved = run_command("small.json --settings nowhere/s")
    expect unsaved.exit_code == 3 and unsaved.stderr.contains("the settings weren't saved")
  })
}

// This is what `memtrain --settings *.json` becomes in a folder with two boards.
test "settings never overwrite another board" with scenarios {
  on_machine(() => {
    run = run_command("--settings broken.json small.json")
    expect read_file_bytes("broken.json") == broken
    expect run.exit_code == 2 and run.stdout == ""
  })
}

const something_else = CommandResult {
  exit_code: 2,
  stderr: "memtrain: --settings names a file that holds something else\n",
}

test "settings never overwrite a board with a typo in it, or a file of notes" with scenarios {
  typo = small.replace("]\n}", `], "stuck_lo": [5]}`)
  on_machine(() => {
    write_file("typo.json", typo)
    expect run_command("small.json --settings typo.json") == something_else
    expect read_file_bytes("typo.json") == typo
    as_board = run_command("typo.json")
    expect as_board.exit_code == 2 and as_board.stderr.contains("stuck_lo")

    write_file("notes.txt", "Rev B: DQ3 drifts at 85 °C.\n")
    expect run_command("small.json --settings notes.txt --retrain") == something_else
  })
}

type Contents =
  | any_board
  | any_text
  | long_file
  | flipped_bit
  | cut_short
  | zeroed_block
  | text_with_zero
  | not_utf8

test "damaged settings are replaced, but plain text or a long file is left alone" (
  seed: u64,
  retrain: Bool,
  text: Text,
) with scenarios {
  var rng = random.new(seed)
  contents = each(Contents.all)
  var file = saved.encode(Registers { threshold: rng.below(64) })
  words = text.first_bytes(4000).bytes.filter(byte => byte != 0)
  match contents {
    :any_board => file = json.encode(random_board(edit rng, 1 + rng.below(8))).into_bytes()
    :any_text => file = words + [u8(rng.between(1, 127))]
    :long_file => file = List.filled_by(4097 + rng.below(3), _ => u8(rng.below(256)))
    :flipped_bit => {
      at = rng.below(file.size)
      file[at] ^= u8(1) << rng.below(8)
    }
    :cut_short => file.truncate(rng.below(file.size))
    :zeroed_block => file = List.filled(4096, u8(0))
    :text_with_zero => file = words + [0]
    :not_utf8 => file = words + [u8(rng.between(128, 255))]
  }

  on_machine(() => {
    write_file("s", file)
    run = run_command("small.json --settings s" + if retrain { " --retrain" } else { "" })
    if contents is :any_board | :any_text | :long_file {
      expect run == something_else
      expect read_file_bytes("s") == file
    } else {
      expect run.exit_code == 0 and run_command("small.json --settings s") == restored
    }
  })
}

test "whatever fails, the saved settings are the old ones or the new ones" with scenarios {
  on_machine(() => {
    expect run_command("small.json --settings s").exit_code == 0

    // A boot that restores settings doesn't write or sync them. So after a failed sync, a power cut
    // can bring back the old file, which does no harm, since the next boot checks it like any
    // other.
    check_all_or_nothing("small.json --settings s --time-margin 100", second_run_lasts: false)
  })
}

test "two boots that save at once leave the settings of one of them" with scenarios {
  on_machine(() => {
    check_concurrent(
      "small.json --settings s --retrain",
      "small.json --settings s --retrain --time-margin 100",
    )
  })
}

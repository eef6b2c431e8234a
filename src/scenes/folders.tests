// Which folders are entered, and which are refused as FOLDER.
import file_details
import io
import server/scenarios { CommandResult, read_file, run_command, write_file }
import ./helpers {
  apply, editor_rules, has_just, lines, make_folders, nothing_to_do, on_machine, preview, symlink,
  with_files,
}

// Each new folder is made in the latest one, or this many levels above that.
type Climb = Int where 0 <= it <= 5

test "every folder of a tree is swept once, in order, under its own path" (climbs: List<Climb>)
    with scenarios {
  var names = List<Text>(), targets = List<Text>()
  for at, climb in [0, 0, 0, 0] + climbs.first_items(12) {
    names.truncate(max(names.size - climb, 0))
    names.push(at.zero_pad(2))
    targets.push("{names.join("/")}/a.txt")
  }

  with_files(targets.map(path => ("{path}~", "{path}.")), () => {
    result = run_command(apply)
    expect result.exit_code == 0
    reported = result.stdout.lines().filter_map(line => line.strip_suffix(" (missing)"))
    expect reported.map(path => Text(path)) == targets
    expect has_just(targets.map(path => (Text(path), "{path}.")))
  })
}

test "skipped folders and links aren't entered" with scenarios {
  with_files([(".git/a.txt~", "A."), ("sub/vendor/a.txt~", "A.")], () => {
    write_file("elsewhere/a.txt~", "A.")
    symlink("link", "../elsewhere")
    expect run_command(preview) == CommandResult { stdout: nothing_to_do }
  })
}

test "a skipped folder is cleaned if it's named as FOLDER" with scenarios {
  with_files([("old-leftovers-set-aside/vendor/p.json.bak", "[1]")], () => {
    write_file("rules", "skip vendor\n" + editor_rules)
    stdout = lines([
      "p.json (missing)",
      "  restore    p.json.bak: editor backup, 3 bytes, the only complete version",
      "Done: restore 1, delete 0, set aside 0, leave 0.",
    ])
    expect run_command("top/old-leftovers-set-aside/vendor --rules rules --apply")
      == CommandResult { stdout }
    expect has_just([("old-leftovers-set-aside/vendor/p.json", "[1]")])
  })
}

fn is_refusal(result: CommandResult) -> Bool {
  result.exit_code == 2
    and result.stdout == ""
    and result.stderr.contains("set aside for you to sort out")
}

test "a folder of what's been set aside is refused, in a preview too" with scenarios {
  files: List<(Text, Text)> = [("p.json", "[1]"), ("leftovers-set-aside/p.json/p.json.part", "[2]")]
  with_files(files, () => {
    write_file("rules", editor_rules)
    write_file("top/leftovers-set-aside/p.json/WHY.txt", "Leftovers of p.json.\n")
    folder = "top/leftovers-set-aside" + each("", "/p.json")
    expect is_refusal(run_command("{folder} --rules rules" + each("", " --apply")))
    expect has_just(files)
    expect read_file("top/leftovers-set-aside/p.json/WHY.txt") == "Leftovers of p.json.\n"
  })
}

table FolderName | text: Str {
  shelf          | "leftovers-set-aside"
  longer_before  | "old-leftovers-set-aside"
  longer_after   | "leftovers-set-aside.2"
  skipped        | "vendor"
}

// One step of a path: into a new folder, to . or .., or by way of a new link that has this name.
type Turn = down(FolderName) | stay | up | link(FolderName)

test "however FOLDER is spelled or linked, it's refused just if it's really been set aside" (
  turns: List<Turn>,
  has_slash: Bool,
) with scenarios {
  with_files([], () => {
    var spelled = "top", real = List<Text>()
    for at, turn in turns.first_items(6) {
      match turn {
        :down(name) => {
          real.push(name.text)
          spelled += "/{name.text}"
          make_folders(real.join("/"))
        }
        :stay => spelled += "/."
        :up => if real.pop() is not none { spelled += "/.." }
        :link(name) => {
          spelled = "links/{at}/{name.text}"
          on_machine(() => {
            here = io.Folder.open_to_edit(".")
            here.make_folders("links/{at}")
            file_details.make_symlink_below(here, spelled, (["../../top"] + real).join("/"))
          })
        }
      }
    }

    file = (real + ["a.txt"]).join("/")
    write_file("top/{file}~", "A.")
    result = run_command("{spelled}{if has_slash { "/" } else { "" }} --rules rules --apply")
    if real.has("leftovers-set-aside") {
      expect is_refusal(result) and has_just([("{file}~", "A.")])
    } else {
      expect result.exit_code == 0 and has_just([(file, "A.")])
    }
  })
}

// Compares a watcher with a plain model, over generated edits.

import io
import system { FakeDisk }
import ../hotconfig { await_for, summary_in_force, too_large, watch_up_to }

with Fs, Disk, FileInfo, FileControl = FakeDisk.new()

type FileName = a | b | c
type Name = web | api
type Contents = empty | garbled | pool(Name) | route(Name)
type Edit = save(FileName, Contents) | remove(FileName) | await_briefly | await_result
type Edits = List<Edit> where it.size <= 24

fn Contents.written(self, file: FileName) -> Text {
  match self {
    :empty => ""
    :garbled => "oops"
    :pool(name) => "[pool {name.name}]"
    :route(name) => "[route {file.name}]\npool = {name.name}"
  }
}

// Works out from NOTES.md what a folder holds: the names of its sections, and its problems.
fn judge(files: Map<FileName, Contents>, size_limit: Int) -> (List<Text>, List<Text>) {
  var total = 0, largest = FileName.a, largest_size = 0
  for file in FileName.all {
    size = (files.get(file) else :empty).written(file).size
    total += size
    if size > largest_size { (largest, largest_size) = (file, size) }
  }

  if total > size_limit {
    return ([], [too_large(total, size_limit, "{largest.name}.conf")])
  }

  var names = List<Text>(), problems = List<Text>()
  if files.is_empty() { problems.push("the folder has no .conf files") }
  for file in FileName.all {
    match files.get(file) else :empty {
      :empty => {}
      :garbled => problems.push("{file.name}.conf:1: expected `key = value`")
      :pool(name) => {
        names.push(name.name)
        if FileName.all.first_where(other => files.get(other) == :pool(name)) is some(first)
            and first != file {
          problems.push(
            "{file.name}.conf:1: pool \"{name.name}\" is already defined at {first.name}.conf:1"
          )
        }
      }
      :route(name) => {
        names.push(file.name)
        if not files.values().has(:pool(name)) {
          problems.push("{file.name}.conf:2: pool \"{name.name}\" isn't defined")
        }
      }
    }
  }

  (names, problems)
}

test "after any edits, the update and the config in force agree with a plain model" (edits: Edits) {
  io.make_folders("conf")

  // One route, or two pools, come to exactly the lower limit.
  size_limit = each(20, 1000)
  var watcher = watch_up_to(size_limit), files = Map<FileName, Contents>()
  var version = 0, in_force: Text? = none

  // The number of each file's last save, now and when the server last heard.
  var saves = Map<FileName, Int>(), heard: Map<FileName, Int>? = none
  for number, step in edits + [:await_result] {
    match step {
      :save(file, contents) => {
        Fs.write_file("conf/{file.name}.conf", contents.written(file))
        files[file] = contents
        saves[file] = number
      }
      :remove(file) => if files.swap_remove(file) is not none {
        io.remove("conf/{file.name}.conf")
        _ = saves.swap_remove(file)
      }

      // Even if every step is one of these, they don't add up to a quiet interval.
      :await_briefly => expect await_for(edit watcher, 30ms) == "nothing"
      :await_result => {
        if heard != saves {
          (names, problems) = judge(files, size_limit)
          if problems.is_empty() {
            version += 1
            in_force = "v{version}: {names.join(" ")}"
            expect await_for(edit watcher, 2s) == in_force
          } else {
            expect await_for(edit watcher, 2s) == problems.join("; ")
          }

          heard = saves
        }

        expect await_for(edit watcher, 2s) == "nothing"
      }
    }

    expect summary_in_force(watcher) == in_force
  }
}

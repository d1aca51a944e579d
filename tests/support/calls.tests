// The calls that trials make, which are either drawn at random or listed for one scene.
import random { Rng }
import systx { Access, Creation }
import ./plain_kernel { Call, max_file_size }

const paths: List<Text> = [
  "/a", "/b", "/f", "/a", "/b", "/f", "/a/a", "/a/f", "/b/f", "/a/a/f", "/",
]

pub fn any_priority(edit rng: Rng) -> Int { rng.below(4) - 1 }

pub fn any_call(edit rng: Rng, task_count: Int) -> Call {
  (path, other) = (paths[rng.below(paths.size)], paths[rng.below(paths.size)])
  descriptor = rng.below(3)
  size = if rng.chance(0.05) { max_file_size + 1 } else { rng.below(5) }
  bytes = rng.bytes(size)
  match rng.below(22) {
    0 => :stat(path)
    1 => :list(path)
    2 | 3 => :mkdir(path)
    4 => :rmdir(path)
    5 => :unlink(path)
    6 => :rename(path, other)
    7 => :read_file(path)
    8 => :write_file(path, bytes)
    9 | 10 => :open(path, Access.all[rng.below(4)], Creation.all[rng.below(3)])
    11 => :close(descriptor)
    12 => :dup(descriptor)
    13 => :dup_onto(descriptor, rng.below(3))
    14 | 15 => :read(descriptor, rng.below(6) - 1)
    16 | 17 => :write(descriptor, bytes)
    18 => :seek(descriptor, rng.below(15) - 1)
    19 => :truncate(descriptor, rng.below(15) - 1)
    20 => :send_signal(rng.below(task_count), rng.below(99))
    else => :receive_signal
  }
}

// These leave /a/f open as 0 and, to append, as 1, and /f open as 2 with its offset at its end.
pub const scene: List<Call> = [
  :mkdir("/a"),
  :mkdir("/b"),
  :write_file("/a/f", [1, 2]),
  :open("/a/f", :read_write, :existing),
  :open("/a/f", :append, :existing),
  :open("/f", :read_write, :exclusive),
  :send_signal(0, 1),
]

// Returns calls of every kind on the scene's objects, including those that will be refused.
pub fn calls_on_scene() -> List<Call> {
  too_much = List.filled(max_file_size + 1, u8(0))
  var calls: List<Call> = [
    :rename("/a", "/b"),
    :rename("/b", "/a"),
    :rename("/a", "/a/a"),
    :rename("/f", "/f"),
    :rename("/f", "/a/f"),
    :rename("/a/f", "/b/f"),
    :rename("/f", "/b"),
    :close(0),
    :dup(0),
    :dup_onto(2, 0),
    :send_signal(0, 2),
    :send_signal(1, 2),
    :receive_signal,
    :list("/"),
  ]

  for path in ["/a", "/b", "/a/f", "/b/f"] {
    calls.append([:stat(path), :list(path), :mkdir(path), :rmdir(path), :unlink(path)])
    calls.append([:read_file(path), :write_file(path, [3]), :write_file(path, too_much)])
    for create in Creation.all { calls.push(:open(path, :write, create)) }
  }

  for descriptor in 0..3 {
    for size in [0, 1, too_much.size] { calls.push(:write(descriptor, too_much[..size])) }
    for size in [-1, 0, too_much.size] {
      calls.append([:read(descriptor, size), :seek(descriptor, size), :truncate(descriptor, size)])
    }
  }

  calls
}

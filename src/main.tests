// The simulated machine on which the tests in scenes/ run the real main.
import io
import unix { Change, Watch, Watcher }
import server/scenarios

// The last two are SmallQueue, and ReturningFolder on top of that.
pub type Kernel = plain | small_queue | returning_folder

// Runs a scene on a machine with an empty disk.
pub fn with_machine(kernel: Kernel = :plain, scene: fn()) {
  match kernel {
    :plain => scenarios.run(main, autostart: false, scene)
    :small_queue => scenarios.run(main_with_small_queue, autostart: false, scene)
    :returning_folder => scenarios.run(main_with_returning_folder, autostart: false, scene)
  }
}

// A kernel whose queue of reports overflows when a file named overflow is made.
type SmallQueue {}

SmallQueue is Watch {
  forward open, add, add_tree, remove, close

  fn read(self, watcher: Watcher) -> Watch.read {
    answer = Watch.read(watcher)
    if answer is :ok(changes)
        and changes.find_where(change => change.name == "overflow".bytes) is some(at) {
      return :ok(changes[..at] + [Change { id: -1, kind: :events_lost }])
    }

    answer
  }
}

fn main_with_small_queue() -> u8 {
  with Watch = SmallQueue {} { main() }
}

// Notes when a command begins to watch. Each time that it reads reports, a folder that's away takes
// a step back to Work.
type ReturningFolder {}

ReturningFolder is Watch {
  forward add, add_tree, remove, close

  fn open(self) -> Watch.open {
    io.Folder.open_to_edit("box").open_to_write("begun", durable: false).close() catch e {
      panic("{e}")
    }

    Watch.open()
  }

  fn read(self, watcher: Watcher) -> Watch.read {
    answer = Watch.read(watcher)
    for (from, to) in [(".Near", ".Work"), (".Far", ".Near")] {
      _ = io.rename("box/{from}", "box/{to}", durable: false) catch _ {}  // It may not be away.
    }

    answer
  }
}

fn main_with_returning_folder() -> u8 {
  with Watch = ReturningFolder {} { main_with_small_queue() }
}

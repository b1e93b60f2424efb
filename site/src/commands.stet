// The commands that have both a button and a key.
import widgets/shortcuts { Command }
import ./bench
import ./exhibit
import ./hand

pub type Name = snap | undo | redo | cancel

pub const all: List<Command<Name>> = [
  Command { id: :snap, label: "Snap", keys: "s" },
  Command { id: :undo, label: "Undo", keys: "mod+z" },
  Command { id: :redo, label: "Redo", keys: "mod+shift+z" },
  Command { id: :cancel, label: "Cancel a drag", keys: "escape" },
]

pub fn run(name: Name) {
  if name == :cancel { hand.cancel() } else { hand.finish() }
  match name {
    :snap => exhibit.pull_and_release()
    :undo => {
      exhibit.relax()
      bench.undo()
    }
    :redo => {
      exhibit.relax()
      bench.redo()
    }
    :cancel => {}
  }
}

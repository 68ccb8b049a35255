// What a run of moves keeps from one to the next.
import ./companions { Companions }
import ./folders { Folder }
import ./journal { Journal }

pub type Batch {
  pub journal: Journal,
  pub readonly watched: List<Folder>,
  companions: Map<Text, Companions> = Map(),
}

pub fn Batch.new(state: Path, number: Int, take watched: List<Folder>) -> Batch {
  Batch { journal: Journal.new(state, number), watched }
}

pub fn Batch.is_awaited(edit self, folder: Folder, name: Str) -> Bool {
  claim if succeeds and not result { Companions.is_awaited(_, name) returned false }

  edit nearby = @companions.get_or_insert_by(folder.name, () => Companions.new(folder.path))
  nearby.is_awaited(name)
}

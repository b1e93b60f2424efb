// The state of what the visitor has chosen to look at, which has no effect on the model.

pub table Topic | label: Str {
  dares         | "Dares"
  species       | "Strange jaws"
  about         | "The real shark"
}

pub var topic = Topic.dares
pub var skin_percent = 45

pub fn open(chosen: Topic) { @topic = chosen }

pub fn set_skin(percent: Int) { @skin_percent = percent }

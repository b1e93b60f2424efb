// The state of the model.
import ./bands
import ./design
import ./linkage

pub live jaws = linkage.assemble(design.goblin) catch _ { panic("the goblin shark doesn't fit") }
pub live now = @jaws.pose(bands.resting_notch(@jaws))

// The suggestions that a researcher has picked to offer with their advice.
import ../../share/comparing { most_offered }
import ../../share/design { Design }

// A design is lost while it isn't suggested, as when someone else has applied for one like it.
data Pick { design: Design, is_lost: Bool = false }

// The oldest comes first. A lost one stays until `forget_lost`, so it's offered again if it comes
// free and there's room.
pub type Picks { all: List<Pick> }

pub fn Picks.new() -> Picks { Picks { all: [] } }

pub fn Picks.offered(self) -> List<Design> {
  newest(@all.filter(it => not it.is_lost).map(it => it.design))
}

pub fn Picks.lost(self) -> List<Design> { @all.filter(it => it.is_lost).map(it => it.design) }

// Lost ones then count as the oldest, so one that comes free again pushes out no other.
pub fn Picks.toggle(edit self, design: Design) {
  was = @offered()
  now = if was.has(design) { was.filter(it => it != design) } else { newest(was + [design]) }
  @all = @all.filter(it => it.is_lost) + now.map(it => Pick { design: it })
}

pub fn Picks.mark_lost(edit self, suggested: [Design]) {
  for edit pick in @all { pick.is_lost = not suggested.has(pick.design) }
}

pub fn Picks.forget_lost(edit self) { @all = @offered().map(it => Pick { design: it }) }

fn newest(designs: [Design]) -> List<Design> { designs[max(0, designs.size - most_offered)..] }

// Who may be put to sleep, and whether that was needed.
import /src/host { PreviewId }
import ./memory
import ./world { Site, World }

pub const idle_after = 10m

pub fn may_sleep(world: World, preview: PreviewId, site: Site) -> Bool {
  world.now - site.used_at >= idle_after and not world.underway.has(preview)
}

pub fn sites_in_use(world: World) -> List<Site> {
  world.sites.filter_map((id, site) => if may_sleep(world, id, site) { none } else { site })
}

pub fn hear_asleep(edit world: World, preview: PreviewId) {
  if world.due.has_answer_for(preview) { return world.due.hear_answer(preview, "asleep") }

  // This is only so if memory that was counted on has got stuck.
  is_making_up = memory.is_overpromised(world)
  site = world.sites.swap_remove(preview) else panic("it wasn't awake")
  expect may_sleep(world, preview, site)
  world.sleepers[preview] = site
  if is_making_up and not memory.is_overpromised(world) { account_for_sleepers(edit world) }
}

// Checks that the sleepers made enough room, and that none of them could have stayed, even if
// every site with less right to its memory had gone instead.
pub fn account_for_sleepers(edit world: World) {
  for preview, site in world.sleepers {
    expect not memory.is_overpromised(world)
    kept = world.sites.filter_map((id, other) => {
      is_ahead = (world.line.has(id), other.used_at) >= (world.line.has(preview), site.used_at)
      if is_ahead or not may_sleep(world, id, other) { other } else { none }
    })

    expect memory.promised_mb(world, kept + [site]) > world.limit_mb
  }

  world.sleepers.clear()
}

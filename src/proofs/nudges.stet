// Why a frame is a target just if its shared footage leads into a shot that isn't mixed.

part of nudges

spec fn is_in_shot(shots: [Clip], shot: Int, at: Int, length: Int) -> Bool {
  0 <= shot < shots.size
    and start_of(shots, shot) <= at
    and at + length <= start_of(shots, shot + 1)
}

// Each item lies within the shots of the route that has the same index.
spec fn are_routes(
  routes: [Route],
  shared: [SharedFootage],
  old_shots: [Clip],
  new_shots: [Clip],
) -> Bool {
  routes.size == shared.size and every index, item in shared {
    is_in_shot(old_shots, routes[index].old_shot, item.old_at, item.length())
      and is_in_shot(new_shots, routes[index].new_shot, item.new_at, item.length())
  }
}

// Another old shot leads to the same new one.
spec fn is_mixed(route: Route, routes: [Route]) -> Bool {
  any other in routes {
    other.new_shot == route.new_shot and other.old_shot != route.old_shot
  }
}

proof fn starts_find_the_shot(starts: [Int], shots: [Clip], at: Int) {
  require are_starts(starts, shots), 0 <= at < frames(shots).size
  claim is_in_shot(shots, shot_at(starts, at), at, 1)
}

proof fn clip_is_in_one_shot(shots: [Clip], shot: Int, at: Int, clip: Clip) {
  require are_shots(shots), is_in_shot(shots, shot, at, 1)
  require clip.start < clip.end, plays_at(frames(shots), at, clip)
  claim is_in_shot(shots, shot, at, clip.end - clip.start)

  shot_is_what_plays_on(shots, shot, at)
}

proof fn plays_on_in_one_shot(shots: [Clip], shot: Int, at: Int, other_shot: Int, other: Int) {
  require are_shots(shots), is_in_shot(shots, shot, at, 1), is_in_shot(shots, other_shot, other, 1)
  claim plays_on(frames(shots), at, other) == (shot == other_shot)

  shot_is_what_plays_on(shots, shot, at)
}

proof fn target_is_unmixed(
  shared: [SharedFootage],
  routes: [Route],
  old_shots: [Clip],
  picture: Picture,
  index: Size,
  at: Int,
) {
  spec old_film = frames(old_shots)
  spec new_shots = picture.new_shots

  require are_shots(old_shots),
    are_shots(new_shots),
    are_routes(routes, shared, old_shots, new_shots)
  require every item in shared { item.length() > 0 }
  require is_kept_by(shared, picture.changes, old_film.size)
  require index < shared.size and shared[index].has_old(at)

  claim is_target(at, old_film, picture) != is_mixed(routes[index], routes)

  (route, now) = (routes[index], at - shared[index].old_at + shared[index].new_at)
  prove carried(at, picture.changes) == now
  prove every i, item in shared {
    every other in item.old_at..item.old_at + item.length() {
      plays_on(old_film, at, other) == (routes[i].old_shot == route.old_shot)
        and plays_on(frames(new_shots), now, other - item.old_at + item.new_at)
          == (routes[i].new_shot == route.new_shot)
    }
  } by {
    plays_on_in_one_shot(old_shots, route.old_shot, at, routes[i].old_shot, other)
    plays_on_in_one_shot(
      new_shots,
      route.new_shot,
      now,
      routes[i].new_shot,
      other - item.old_at + item.new_at,
    )
  }

  if routes.find_where(
    other => other.new_shot == route.new_shot and other.old_shot != route.old_shot
  ) is some(i) {
    prove carried(shared[i].old_at, picture.changes) == shared[i].new_at
  }
}

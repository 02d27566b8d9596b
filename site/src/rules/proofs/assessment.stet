part of assessment

proof fn shared_walls_take_the_worse_face(block: Survey, all_walls: Map<WallId, Wall>) {
  require every id, wall in all_walls { wall.id() == id and walls.is_true_to(block, wall) }
  require every _, a in block.plots {
    every _, b in block.plots {
      if block.share_a_wall(a, b) { all_walls.has(:shared(Pair(a.id, b.id))) }
    }
  }

  claim takes_the_worse_face(block, all_walls)
}

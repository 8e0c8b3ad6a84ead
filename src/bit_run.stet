// Finds each bit run, from picking up a string to letting go of it at the surface.
import ./tracking { Position }
import ./units { Distance, Metres }
import ./well { is_at_surface }

// The readings from `first` to `last`.
pub data BitRun { first: Size, last: Size, deepest: Metres }

// It's given one reading at a time, since the end of a bit run decides how the next is followed.
pub data Finder {
  // This includes a bit run that's under way, as far as it has gone.
  found: List<BitRun> = [],
  is_under_way: Bool = false,
  // The reading after the latest at which both the hole and the hoist were empty.
  picked_up: Size = 0,
}

// Takes the position that follows `earlier`. Returns whether the hoist lets go of a bit run there.
pub fn Finder.advance(
  edit self,
  earlier: [Position],
  position: Position,
  tolerance: Distance,
) -> Bool {
  proved require @has_followed(earlier, tolerance)
  claim @has_followed(earlier + [position], tolerance)

  index = earlier.size
  is_in_hole = not is_at_surface(position.bit, tolerance)
  if @is_under_way {
    edit run = @found[@found.size - 1]
    run.last = index
    run.deepest = max(run.deepest, position.bit)
  } else if is_in_hole {
    @found.push(BitRun { first: @picked_up, last: index, deepest: position.bit })
    @is_under_way = true
  }

  if is_in_hole or position.is_carried { return false }
  @picked_up = index + 1
  replace(edit @is_under_way, false)
}

// It has been given just these positions.
pub spec fn Finder.has_followed(self, positions: [Position], tolerance: Distance) -> Bool {
  are_all(@found, positions, tolerance)
    and @picked_up <= positions.size
    and (@picked_up == 0 or is_out(positions[@picked_up - 1], tolerance))
    and (every i in @picked_up..positions.size { not is_out(positions[i], tolerance) })
    and if @is_under_way {
      @found.last() is some(run) and run.first == @picked_up and run.last == positions.size - 1
    } else {
      every run in @found { run.last < @picked_up }
    }
}

// Each is a bit run, no two share a reading, and outside them the bit is at the surface.
pub spec fn are_all(found: [BitRun], positions: [Position], tolerance: Distance) -> Bool {
  (every run in found {
    run.is_whole(positions, tolerance) and run.shows_deepest(positions)
  })
    and (every run in found { run.deepest > tolerance })
    and (every later in 0..found.size {
      every earlier in 0..later { found[earlier].last < found[later].first }
    })
    and every i, position in positions {
      position.bit <= tolerance or any run in found { run.first <= i <= run.last }
    }
}

// The hoist has let go of the string at the surface.
pub spec fn is_out(position: Position, tolerance: Distance) -> Bool {
  not position.is_carried and position.bit <= tolerance
}

// It lasts from just after one time out of the hole until the next, or to an end of the records.
pub spec fn BitRun.is_whole(self, positions: [Position], tolerance: Distance) -> Bool {
  @first <= @last < positions.size
    and (@first == 0 or is_out(positions[@first - 1], tolerance))
    and (every i in @first..@last { not is_out(positions[i], tolerance) })
    and (@last == positions.size - 1 or is_out(positions[@last], tolerance))
}

pub spec fn BitRun.shows_deepest(self, positions: [Position]) -> Bool {
  @last < positions.size
    and (every i in @first..=@last { positions[i].bit <= @deepest })
    and any i in @first..=@last { positions[i].bit == @deepest }
}

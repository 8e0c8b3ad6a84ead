// Follows which of the listed pipes are in the hole.
import ./pipe_list { Pipe }
import ./units { Distance, Metres, apart }

pub type Way = entered | left

// `list` is a position among the day's lists, and `pipe` is a position in that list.
pub data Move { at: Moment, list: Size, pipe: Size, way: Way }

// What a measured change in the string's length was taken to be.
pub data Recount {
  count_before: Size,
  count_after: Size,
  measured: Metres,
  listed: Metres,
  fits_list: Bool,
}

pub fn Recount.is_news(self) -> Bool { @count_after != @count_before or not @fits_list }

pub type Tally {
  // Which of the day's lists is in use.
  pub readonly list: Size = 0,
  // `totals[n]` is the listed length of its first n pipes.
  pub readonly totals: List<Metres>,
  pub readonly starting_count: Size,
  pub readonly count: Size,
  pub readonly moves: List<Move> = [],
  // What the latest change measured beyond the counted pipes, if it didn't fit the list. The next
  // change may explain it, as when a stand that's listed whole is added a joint at a time.
  pub readonly misfit: Metres = 0,
  // Earlier misfits that were never explained, such as a short pipe that isn't on the list.
  pub readonly unlisted: Metres = 0,
}
  claim @count < @totals.size and @totals[0] == 0
  claim are_increasing(@totals)
  // No move takes a pipe from under another, and what's in the hole is the start of the list.
  claim replay(first_pipes(0, @starting_count), @moves) == some(first_pipes(@list, @count))

// Each pipe is known by its list and its position there.
pub spec fn first_pipes(list: Int, count: Int) -> List<(Int, Int)> {
  range_list(0, count).map(pipe => (list, pipe))
}

// The pipes in the hole after these moves, from the bit up. It's none if a pipe leaves that isn't
// the latest of them to have entered, or one enters that isn't the next on their list.
pub spec fn replay(start: [(Int, Int)], moves: [Move]) -> List<(Int, Int)>? {
  move = moves.last() else return start
  stack = try replay(start, moves[..moves.size - 1])
  pipe: (Int, Int) = (move.list, move.pipe)
  match move.way {
    :entered => if stack == first_pipes(move.list, move.pipe) { stack + [pipe] } else { none }
    :left => if stack.last() == pipe { stack[..stack.size - 1] } else { none }
  }
}

// They're exactly the moves that take this list's count from one number to the other.
pub spec fn go_between(moves: [Move], list: Int, before: Int, after: Int) -> Bool {
  moves.size == (after - before).abs() and every i, move in moves {
    move.list == list
      and if after > before {
        move.way == :entered and move.pipe == before + i
      } else {
        move.way == :left and move.pipe == before - 1 - i
      }
  }
}

// The pipes that take the count from one number to the other, in the order that they move.
pub fn pipes_between(before: Size, after: Size) -> List<Size> {
  claim result.size == (after - before).abs()
  claim every moves: List<Move> {
    if moves.size > 0 and go_between(moves, moves[0].list, before, after) {
      every i, move in moves { result[i] == move.pipe }
    }
  }

  if after < before {
    List.filled_by(before - after, i => before - 1 - i)
  } else {
    List.filled_by(after - before, i => before + i)
  }
}

pub spec fn made_at(moves: [Move], at: Moment) -> [Move] { moves.filter(move => move.at == at) }

pub spec fn are_increasing(totals: [Metres]) -> Bool {
  every more in 0..totals.size {
    every fewer in 0..more { totals[fewer] < totals[more] }
  }
}

fn running_totals(pipes: [Pipe]) -> List<Metres> {
  claim result.size == pipes.size + 1 and are_increasing(result)
  claim every n in 0..result.size { result[n].units == pipes[..n].sum(pipe => pipe.length.units) }

  var totals: List<Metres> = [0]
  for index, pipe in pipes { totals.push(totals[index] + pipe.length) }
  totals
}

fn nearest(totals: [Metres], length: Metres) -> Size {
  claim result < totals.size
  claim every total in totals { apart(totals[result], length) <= apart(total, length) }

  totals.find_min_by(total => apart(total, length)) else panic("the totals begin with 0")
}

// How many of the listed pipes come closest to making a string of this length.
pub fn count_for(pipes: [Pipe], length: Metres) -> Size { nearest(running_totals(pipes), length) }

pub fn Tally.new(pipes: [Pipe], count: Size) -> Tally {
  require count <= pipes.size
  claim result.is_of(pipes)

  Tally { totals: running_totals(pipes), starting_count: count, count }
}

// Goes on to the next of the day's lists, which has these pipes.
pub fn Tally.next_list(edit self, pipes: [Pipe]) {
  proved require @count == 0
  claim @is_of(pipes) and @list == old @list + 1
  claim identical(self, Tally { ..old self, list: @list, totals: @totals })

  @list += 1
  @totals = running_totals(pipes)
}

// Its totals are those of this list.
pub spec fn Tally.is_of(self, pipes: [Pipe]) -> Bool {
  @totals.size == pipes.size + 1
    and every n, total in @totals { total.units == pipes[..n].sum(pipe => pipe.length.units) }
}

// Since it was `earlier`, its only moves have been those that change the count, all at one time.
pub spec fn Tally.follows(self, earlier: Tally, at: Moment) -> Bool {
  @starting_count == earlier.starting_count
    and @list == earlier.list
    and @totals == earlier.totals
    and earlier.moves.is_prefix_of(@moves)
    and go_between(@moves[earlier.moves.size..], @list, earlier.count, @count)
    and every i in earlier.moves.size..@moves.size { @moves[i].at == at }
}

// The string's length by the list alone.
pub fn Tally.listed_length(self) -> Metres { @totals[@count] }

// The string's length, including what the hoist measured and the list doesn't explain.
pub fn Tally.length(self) -> Metres { @listed_length() + @unlisted + @misfit }

// Nothing is in the hole, listed or not.
pub fn Tally.is_empty(self) -> Bool { @count == 0 and @length() == 0 }

pub spec fn Tally.exact_length(self) -> Int {
  @totals[@count].units + @unlisted.units + @misfit.units
}

pub spec fn Tally.counts_with_length(self, earlier: Tally) -> Bool {
  (@count >= earlier.count or @exact_length() < earlier.exact_length())
    and (@count <= earlier.count or @exact_length() > earlier.exact_length())
}

pub spec fn Tally.is_all_listed(self) -> Bool { @unlisted == 0 and @misfit == 0 }

// How many centimetres of a measured change in length are unexplained, if it led to this count.
pub spec fn Tally.miss(self, count: Int, measured: Metres) -> Int {
  require 0 <= count < @totals.size

  (@totals[count].units - @totals[@count].units - measured.units).abs()
}

// The count that best matches this change in length. Within the tolerance, a tie is no change.
fn Tally.nearest_count(self, change: Metres, tolerance: Distance) -> Size {
  length = @listed_length() + change
  count = nearest(@totals, length)
  is_tie = apart(@totals[count], length) == change.abs()
  if is_tie and change.abs() <= tolerance { @count } else { count }
}

// Rounds a rough change in the string's length to one that listed pipes would make.
pub fn Tally.in_whole_pipes(self, change: Metres, tolerance: Distance) -> Metres {
  @totals[@nearest_count(change, tolerance)] - @listed_length()
}

// The change to the most pipes that leave the string no longer than this, or else to none.
pub fn Tally.most_growth_within(self, longest: Metres) -> Metres {
  most = @totals.find_last_where(total => total + @unlisted + @misfit <= longest) else 0
  @totals[most] - @listed_length()
}

// Settles a change in the string's length that's only known to be from `least` to `most`. It's the
// nearest there to the likeliest that whole pipes would make, if any would.
pub fn Tally.best_fit(
  self,
  likeliest: Metres,
  least: Metres,
  most: Metres,
  tolerance: Distance,
) -> Metres {
  // Pipe that isn't listed may be coming out, which whole pipes wouldn't explain.
  if @length() != @listed_length()
      and @unlisted_that_fits(@length() + likeliest, likeliest, tolerance) is not none {
    return likeliest
  }

  if likeliest.abs() <= tolerance { return @in_whole_pipes(likeliest, tolerance) }
  @totals
      .map(total => total - @listed_length())
      .filter(change => least - tolerance <= change <= most + tolerance)
      .min_by(change => apart(change, likeliest))
    else likeliest
}

// Adds or removes the pipes that best explain a measured change in the string's length. Where they
// fit it, their listed lengths are believed, so that small errors of measurement don't add up.
pub fn Tally.recount(edit self, at: Moment, measured: Metres, tolerance: Distance) -> Recount {
  claim (@exact_length() - (old self).exact_length() - measured.units).abs() <= tolerance.units

  claim @follows(old self, at) and @counts_with_length(old self)
  claim result.count_before == old @count and result.count_after == @count
  claim if result.fits_list and (old self).is_all_listed() { @is_all_listed() }

  // While the string is as listed, a change that listed pipes would make is never doubted.
  claim every n, total in @totals {
    change = total.units - (old self).exact_length()
    is_that_way = if measured > 0 { n >= old @count } else { n <= old @count }
    if (old self).is_all_listed()
        and is_that_way
        and (change - measured.units).abs() <= tolerance.units {
      result.fits_list
    }
  }

  // No other count would match a change within the tolerance better, and a tie is no change.
  claim if measured.units.abs() <= tolerance.units {
    miss = (old self).miss(@count, measured)
    result.fits_list
      and (@count == old @count or miss < measured.units.abs())
      and every n in 0..@totals.size { miss <= (old self).miss(n, measured) }
  }

  // No pipe is said to leave as the string grows, or to enter as it shrinks.
  claim if measured >= 0 { @count >= old @count }
  claim if measured <= 0 { @count <= old @count }

  count_before = @count
  if measured.abs() <= tolerance {
    @move_to(at, @nearest_count(measured, tolerance))
    listed = @listed_length() - @totals[count_before]
    return Recount { count_before, count_after: @count, measured, listed, fits_list: true }
  }

  length = @length() + measured
  fitting = @unlisted_that_fits(length, measured, tolerance)
  if fitting is some(unlisted) { @unlisted = unlisted }
  (least, most) = @possible_counts(measured)
  @move_to(at, least + nearest(@totals[least..=most], length - @unlisted))
  misfit = length - @unlisted - @listed_length()
  fits_list = misfit.abs() <= tolerance
  @misfit = if fits_list { 0 } else { misfit }

  listed = @listed_length() - @totals[count_before]
  Recount { count_before, count_after: @count, measured, listed, fits_list }
}

// The fewest and the most pipes that can be in the hole after this change in length.
fn Tally.possible_counts(self, change: Metres) -> (Size, Size) {
  if change > 0 { (@count, @totals.size - 1) } else { (0, @count) }
}

// How much of a string of this length has to be unlisted for the rest to fit the list. The simplest
// explanation wins: none of it, as much as before, or that and the latest misfit too.
fn Tally.unlisted_that_fits(self, length: Metres, change: Metres, tolerance: Distance) -> Metres? {
  var choices: List<Metres> = [0, @unlisted]

  // A larger misfit is a long item that's still being put together, or pipe beyond the list's end.
  if @misfit.abs() + tolerance < change.abs() { choices.push(@unlisted + @misfit) }
  (least, most) = @possible_counts(change)
  choices.first_where(
    unlisted => @totals[least..=most].any(total => apart(total + unlisted, length) <= tolerance)
  )
}

// Takes out whatever is left, once the bit has reached the surface.
pub fn Tally.clear(edit self, at: Moment) {
  claim @count == 0 and @follows(old self, at)

  @move_to(at, 0)
  @believe_list()
}

// Forgets whatever the hoist measured beyond the pipes that are counted.
pub fn Tally.believe_list(edit self) {
  @misfit = 0
  @unlisted = 0
}

fn Tally.move_to(edit self, at: Moment, count: Size) {
  require count < @totals.size
  claim identical(self, Tally { ..old self, count, moves: @moves })
  claim @follows(old self, at)

  while @count < count {
    @moves.push(Move { at, list: @list, pipe: @count, way: :entered })
    @count += 1
  }

  while @count > count {
    @count -= 1
    @moves.push(Move { at, list: @list, pipe: @count, way: :left })
  }
}

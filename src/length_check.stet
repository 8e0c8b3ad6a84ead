// Finds the pipes whose lengths may have been miscopied from one list to the next.
import ./pipe_list { Pipe, PipeList }
import ./tally { Move }
import ./units { Metres }

// `at` is when the pipe first entered from its new list.
pub data NewLength { at: Moment, pipe: Pipe, listed_before: Metres }

pub fn find(lists: [PipeList], moves: [Move]) -> List<NewLength> {
  lengths = lists.map(list => Map.of(list.pipes, pipe => (pipe.id, pipe.length)))
  var found = List<NewLength>(), entered = Set<(Size, Size)>()
  for move in moves {
    is_first_entry = move.way == :entered and entered.add((move.list, move.pipe))
    if move.list == 0 or not is_first_entry { continue }
    pipe = lists[move.list].pipes[move.pipe]
    if lengths[move.list - 1].get(pipe.id) is some(listed_before) and listed_before != pipe.length {
      found.push(NewLength { at: move.at, pipe, listed_before })
    }
  }

  found
}

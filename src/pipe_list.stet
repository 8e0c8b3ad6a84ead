// Reads the crew's list of pipe, in the order that it goes into the hole, so the bit comes first.
import ./sheet { BadInput }
import ./units { PipeLength }

pub data Pipe { id: Text, length: PipeLength }

// The pipes of one string, and the name of the file that lists them.
pub data PipeList { name: Text, pipes: List<Pipe> }

pub fn parse(text: Str) -> List<Pipe> {
  var pipes = List<Pipe>(), ids = Set<Text>()
  sheet.each_row(text, ["id", "length"], row => {
    id = row.text("id")
    if id.is_empty() { fail row.error("id is missing") }
    if ids.has(id) { fail row.error("{id} is listed twice") }
    measured = row.metres("length") else fail row.error("length is missing")
    length = PipeLength.of(measured) else fail row.error("length must be more than 0")
    ids.add(id)
    pipes.push(Pipe { id, length })
  })

  if pipes.is_empty() { fail BadInput { line: 1, problem: "no pipe is listed" } }
  pipes
}
